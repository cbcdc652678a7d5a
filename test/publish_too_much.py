#!/usr/bin/env python3
"""Publishes a draft that's too large to save, and then a smaller one."""
from console import TOKEN, Client, start_server

server = start_server()
try:
    curator = Client()
    curator.expect(f"REVISE {TOKEN}", "OK revising edition 1 as ann")
    for i in range(500):
        curator.expect(f"MEASURE y{i} = 2 +- 0.1", "OK drafted")

    # Each dependent will have a long fraction for each of the measurements.
    curator.expect("DEFINE total = y0", "OK drafted")
    for i in range(1, 401):
        curator.expect(f"DEFINE x{i} = {i} * total", "OK drafted")
    total = "+".join(f"y{i}" for i in range(500))
    curator.expect(f"DEFINE total = ({total}) * pi^9", "OK drafted")

    assert len(curator.ask("PREVIEW")) == 901
    curator.expect(
        "PUBLISH Too much",
        "ERR limit an edition may take 64 MiB when it's saved, so make the draft smaller",
    )
    assert len(Client().ask("EDITIONS")) == 1

    curator.expect("DEFINE total = y0 + y1", "OK drafted")
    assert len(curator.ask("PREVIEW")) == 901
    curator.expect("PUBLISH Less", "OK published edition 2")
finally:
    server.kill()
