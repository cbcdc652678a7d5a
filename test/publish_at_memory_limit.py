#!/usr/bin/env python3
"""Publishes a draft that fits in memory, though saving it doesn't, and then a smaller one."""
import os

from console import SHORT_OF_MEMORY, TOKEN, Client, start_server

os.environ["STET_MEMORY"] = "104M"
server = start_server()
try:
    curator = Client()
    curator.expect(f"REVISE {TOKEN}", "OK revising edition 1 as ann")
    for i in range(400):
        curator.expect(f"MEASURE y{i} = 2 +- 0.1", "OK drafted")
    curator.expect("DEFINE total = y0", "OK drafted")
    for i in range(1, 400):
        curator.expect(f"DEFINE x{i} = {i} * total", "OK drafted")
    curator.expect("DEFINE total = " + "+".join(f"y{i}" for i in range(400)), "OK drafted")

    assert len(curator.ask("PREVIEW")) == 800
    reply = curator.ask("PUBLISH Too much")
    assert reply in SHORT_OF_MEMORY, reply
    assert len(Client().ask("EDITIONS")) == 1

    curator.expect("DEFINE total = y0 + y1", "OK drafted")
    assert len(curator.ask("PREVIEW")) == 800
    curator.expect("PUBLISH Less", "OK published edition 2")
finally:
    server.kill()
