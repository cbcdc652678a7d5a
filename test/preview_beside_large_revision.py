#!/usr/bin/env python3
"""Repeats a preview of 4 MB while another curator's revision takes all of the memory."""
from concurrent.futures import ThreadPoolExecutor

from console import SHORT_OF_MEMORY, Server, enter_wide_draft, start_draft

with Server(STET_MEMORY="300M"):
    ann = start_draft()
    for i in range(1900):
        ann.enter(f"MEASURE y{i} = 2 +- 0.1 # {'x' * 2000}")
    whole = ann.ask("PREVIEW")
    assert len(whole) == 1900

    bo = start_draft(curator="bo")
    total = enter_wide_draft(bo, measurements=800, dependents=1100)
    with ThreadPoolExecutor(1) as pool:
        revision = pool.submit(bo.ask, f"DEFINE hub = ({total}) * 1e900")
        while not revision.done():
            reply = ann.ask("PREVIEW")
            assert reply == whole or reply in SHORT_OF_MEMORY, reply[:3]

    assert revision.result() in SHORT_OF_MEMORY, revision.result()
    ann.expect("GET y1899", "OK 2 +- 0.1 [1]")
