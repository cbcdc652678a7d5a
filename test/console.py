"""Starts the built server and talks to it, for the scripts in this folder.

The test runner sets PROGRAM and PORT, and starts each script in an empty folder.
"""
import os
import socket
import subprocess

PORT = int(os.environ["PORT"])
TOKEN = "0123456789abcdef0123456789abcdef"
OTHER_TOKEN = "fedcba9876543210fedcba9876543210"
SHORT_OF_MEMORY = (
    "ERR limit that takes too much time or memory to work out",
    "ERR busy try again later",
)


def start_server():
    server = subprocess.Popen(
        [os.environ["PROGRAM"], "--listen", f"127.0.0.1:{PORT}", "--data", "data"],
        env={**os.environ, "CURATORS": f"ann:{TOKEN},bo:{OTHER_TOKEN}"},
        stdout=subprocess.PIPE,
    )
    assert server.stdout.readline().startswith(b"listening"), "the server didn't start"
    return server


def warning_of(lines):
    return f"ERR state {lines} refused, so send PUBLISH again if the draft is right"


class Client:
    def __init__(self):
        self.socket = socket.create_connection(("127.0.0.1", PORT), timeout=100)
        self.replies = self.socket.makefile(encoding="utf-8")
        assert self.ask("USE latest SI").startswith("OK edition")

    def send(self, line):
        self.socket.sendall(line.encode() + b"\n")

    def receive(self):
        """Returns one line, or a list of them for a listing."""
        first = self.replies.readline().rstrip("\n")
        if not first.startswith("LINES "):
            return first
        return [self.replies.readline().rstrip("\n") for _ in range(int(first[6:]))]

    def ask(self, line):
        self.send(line)
        return self.receive()

    def expect(self, line, wanted):
        reply = self.ask(line)
        assert reply == wanted, f"{line[:60]} gave {reply}"
