"""Starts the built server and talks to it, for the scripts in this folder.

The test runner sets PROGRAM and PORT, and starts each script in an empty folder.
"""
import os
import socket
import subprocess

PORT = int(os.environ["PORT"])
TOKENS = {"ann": "0123456789abcdef0123456789abcdef", "bo": "fedcba9876543210fedcba9876543210"}
TOO_COSTLY = "ERR limit that takes too much time or memory to work out"
SHORT_OF_MEMORY = (TOO_COSTLY, "ERR busy try again later")


def launch(data="data", port=PORT, **settings):
    """Starts a server. Each setting is an environment variable."""
    return subprocess.Popen(
        [os.environ["PROGRAM"], "--listen", f"127.0.0.1:{port}", "--data", data],
        env={**os.environ, "CURATORS": f"ann:{TOKENS['ann']},bo:{TOKENS['bo']}", **settings},
        stdout=subprocess.PIPE,
    )


class Server:
    """Runs a server for as long as a `with` block lasts."""

    def __init__(self, **settings):
        self.settings = settings

    def __enter__(self):
        self.start()
        return self

    def __exit__(self, *_):
        self.kill()

    def start(self):
        self.process = launch(**self.settings)
        assert self.process.stdout.readline().startswith(b"listening"), "the server didn't start"

    def kill(self):
        self.process.kill()
        self.process.wait()

    def kill_and_restart(self):
        self.kill()
        self.start()


def warning_of(lines):
    return f"ERR state {lines} refused, so send PUBLISH again if the draft is right"


class Client:
    def __init__(self):
        self.socket = socket.create_connection(("127.0.0.1", PORT), timeout=100)
        self.replies = self.socket.makefile(encoding="utf-8")
        assert self.ask("USE latest SI").startswith("OK edition")

    def send(self, line):
        self.socket.sendall(line.encode() + b"\n")

    def receive(self):
        """Returns one line, or a list of them for a listing."""
        first = self.replies.readline().rstrip("\n")
        if not first.startswith("LINES "):
            return first
        return [self.replies.readline().rstrip("\n") for _ in range(int(first[6:]))]

    def ask(self, line):
        self.send(line)
        return self.receive()

    def expect(self, line, wanted):
        reply = self.ask(line)
        assert reply == wanted, f"{line[:60]} gave {reply}"

    def revise(self, edition, curator="ann"):
        self.expect(f"REVISE {TOKENS[curator]}", f"OK revising edition {edition} as {curator}")

    def enter(self, change):
        self.expect(change, "OK drafted")


def start_draft(edition=1, curator="ann"):
    """Connects a curator who has a draft of the latest edition, which has to be `edition`."""
    client = Client()
    client.revise(edition, curator)
    return client


def enter_wide_draft(curator, measurements, dependents, units="", factor=""):
    """Enters measurements y0, y1 and so on, `hub`, and x1, x2 and so on as multiples of `hub`.

    That's quick, since `hub` is just y0. Returns the sum of the measurements, as a formula.
    Defining `hub` with that makes every x depend on every y, which takes much time and memory.
    """
    for i in range(measurements):
        curator.enter(f"MEASURE y{i} = 2 +- 0.1 {units}")
    curator.enter("DEFINE hub = y0")
    for i in range(1, dependents + 1):
        curator.enter(f"DEFINE x{i} = {i} * hub" + (f" * {factor}" if factor else ""))
    return "+".join(f"y{i}" for i in range(measurements))
