#!/usr/bin/env python3
"""Publishes a draft that's too large to save, and then a smaller one."""
from console import Client, Server, enter_wide_draft, start_draft

with Server():
    curator = start_draft()
    total = enter_wide_draft(curator, measurements=500, dependents=400)

    # Each dependent will have a long fraction for each of the measurements.
    curator.enter(f"DEFINE hub = ({total}) * pi^9")

    assert len(curator.ask("PREVIEW")) == 901
    curator.expect(
        "PUBLISH Too much",
        "ERR limit an edition may take 64 MiB when it's saved, so make the draft smaller",
    )
    assert len(Client().ask("EDITIONS")) == 1

    curator.enter("DEFINE hub = y0 + y1")
    assert len(curator.ask("PREVIEW")) == 901
    curator.expect("PUBLISH Less", "OK published edition 2")
