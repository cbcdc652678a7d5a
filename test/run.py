#!/usr/bin/env python3
"""Tries the built server at its largest sizes, with many callers, and across a kill."""
import time
from concurrent.futures import ThreadPoolExecutor

from console import TOO_COSTLY, Client, Server, start_draft, warning_of


def try_the_longest_lines():
    client = Client()
    client.expect("GET 11" + "+1" * 2045, "OK 2056 +- 0 [1]")
    client.expect("GET 0." + "3" * 4090, "OK 0.33333333333333333333 +- 0 [1]")
    client.expect("GET " + "(" * 4092, "ERR limit that's nested too deeply")
    client.expect("GET " + "(" * 63 + "[" + "(" * 63 + "m" + ")" * 63 + "]" + ")" * 63, "OK 1 +- 0 [m]")
    too_large = "CHECK " + "1e9999+[Qm^99]+" * 272 + "1 = "
    assert client.ask(too_large + "1").startswith("ERR math ")
    assert client.ask(too_large + "x").startswith("ERR syntax ")
    client.expect("GET 111" + "+1" * 2045, "ERR limit a line may have 4096 bytes")
    client.expect("QUIT".rjust(65536), "ERR limit a line may have 4096 bytes")
    client.expect("GET 1 + 1", "OK 2 +- 0 [1]")
    client.expect("HELP".rjust(65537), "ERR limit a line may have 4096 bytes")
    assert client.receive() == "", "the connection is still open"


def try_a_costly_formula():
    """It's stopped, and meanwhile other callers are answered."""
    costly, other = start_draft(), Client()
    for i in range(800):
        costly.enter(f"MEASURE y{i} = 0.001{i}37 +- 1e-9")
    costly.enter("DEFINE total = " + "+".join(f"y{i}" for i in range(800)))
    assert len(costly.ask("SOURCES total")) == 800

    costly.send("GET " + "+".join(["(sqrt(total)^9)^99"] * 200))
    time.sleep(0.5)
    began = time.monotonic()
    other.expect("GET c", "OK 299792458 +- 0 [m s^-1]")
    assert time.monotonic() - began < 3, "a lookup waited for someone else's formula"
    reply = costly.receive()
    assert reply == TOO_COSTLY, reply
    costly.expect("GET 1 + 1", "OK 2 +- 0 [1]")


def publish_the_largest_edition():
    """Fills an edition with one long chain, and then moves all of it."""
    curator = start_draft()
    links = 2000 - len(curator.ask("LIST")) - 1
    curator.enter("MEASURE x0 = 1 +- 0.5 [kg]")
    for i in range(1, links + 1):
        curator.enter(f"DEFINE x{i} = x{i - 1} + m_p")
    curator.expect("DEFINE more = 1", "ERR limit an edition may have 2000 constants")
    assert curator.ask(f"DEFINE x0 = x{links}").count("->") == links + 1
    assert len(curator.ask("PREVIEW")) == links + 1
    curator.expect("PUBLISH A long chain", warning_of("2 lines were"))
    curator.expect("PUBLISH A long chain", "OK published edition 2")

    readers = [Client() for _ in range(200)]
    curator.revise(edition=2)
    curator.enter("MEASURE x0 = 2 +- 0.25 [kg]")
    large = curator.ask("PREVIEW OVER 1." + "9" * 4081)
    assert len(curator.ask("PREVIEW OVER 2")) == 1
    preview = curator.ask("PREVIEW")
    assert len(preview) == links + 1 and large == preview

    def read_repeatedly(reader):
        for _ in range(20):
            reader.expect(f"GET x{links} - {links} * m_p", "OK 1 +- 0.5 [kg]")

    with ThreadPoolExecutor(len(readers)) as pool:
        reading = pool.map(read_repeatedly, readers)
        curator.expect("PUBLISH A new first link", "OK published edition 3")
        list(reading)
    read_repeatedly(readers[0])
    readers[0].expect("COMPARE 2 latest", preview)
    return curator.ask("LIST")


with Server() as server:
    try_the_longest_lines()
    try_a_costly_formula()
    listing = publish_the_largest_edition()

    server.kill_and_restart()
    assert len(listing) == 2000 and Client().ask("LIST") == listing, "a kill changed the edition"

    server.process.terminate()
    assert server.process.wait(20) == 0, "the server didn't stop cleanly"
