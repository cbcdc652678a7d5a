#!/usr/bin/env python3
"""Makes a revision that needs more than the server's memory limit, as README.md describes."""
import os

from console import TOKEN, Client, start_server, warning_of

os.environ["STET_MEMORY"] = "64M"
server = start_server()
try:
    curator = Client()
    curator.expect(f"REVISE {TOKEN}", "OK revising edition 1 as ann")
    for i in range(300):
        curator.expect(f"MEASURE y{i} = 2 +- 0.1", "OK drafted")
    curator.expect("DEFINE total = y0", "OK drafted")
    for i in range(1, 401):
        curator.expect(f"DEFINE x{i} = {i} * total", "OK drafted")
    assert len(curator.ask("PREVIEW")) == 701

    total = "+".join(f"y{i}" for i in range(300))
    curator.expect(
        f"DEFINE total = ({total}) * pi^9",
        "ERR limit that takes too much time or memory to work out",
    )
    curator.expect("PUBLISH As it was", warning_of("1 line was"))
    curator.expect("PUBLISH As it was", "OK published edition 2")
    Client().expect("GET x400", "OK 800 +- 40 [1]")
finally:
    server.kill()
