#!/usr/bin/env python3
"""Publishes a draft that fits in memory, though saving it doesn't, and then a smaller one."""
from console import SHORT_OF_MEMORY, Client, Server, enter_wide_draft, start_draft

with Server(STET_MEMORY="104M"):
    curator = start_draft()
    total = enter_wide_draft(curator, measurements=400, dependents=399)
    curator.enter(f"DEFINE hub = {total}")

    assert len(curator.ask("PREVIEW")) == 800
    reply = curator.ask("PUBLISH Too much")
    assert reply in SHORT_OF_MEMORY, reply
    assert len(Client().ask("EDITIONS")) == 1

    curator.enter("DEFINE hub = y0 + y1")
    assert len(curator.ask("PREVIEW")) == 800
    curator.expect("PUBLISH Less", "OK published edition 2")
