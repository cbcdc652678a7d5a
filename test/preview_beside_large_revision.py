#!/usr/bin/env python3
"""Repeats a preview of 4 MB while another curator's revision takes all of the memory."""
import os
from concurrent.futures import ThreadPoolExecutor

from console import OTHER_TOKEN, SHORT_OF_MEMORY, TOKEN, Client, start_server

os.environ["STET_MEMORY"] = "300M"
server = start_server()
try:
    ann, bo = Client(), Client()
    ann.expect(f"REVISE {TOKEN}", "OK revising edition 1 as ann")
    for i in range(1900):
        ann.expect(f"MEASURE y{i} = 2 +- 0.1 # {'x' * 2000}", "OK drafted")
    whole = ann.ask("PREVIEW")
    assert len(whole) == 1900

    bo.expect(f"REVISE {OTHER_TOKEN}", "OK revising edition 1 as bo")
    for i in range(800):
        bo.expect(f"MEASURE y{i} = 2 +- 0.1", "OK drafted")
    bo.expect("DEFINE t = y0", "OK drafted")
    for i in range(1, 1101):
        bo.expect(f"DEFINE x{i} = {i} * t", "OK drafted")

    total = "+".join(f"y{i}" for i in range(800))
    with ThreadPoolExecutor(1) as pool:
        revision = pool.submit(bo.ask, f"DEFINE t = ({total}) * 1e900")
        while not revision.done():
            reply = ann.ask("PREVIEW")
            assert reply == whole or reply in SHORT_OF_MEMORY, reply[:3]

    assert revision.result() in SHORT_OF_MEMORY, revision.result()
    ann.expect("GET y1899", "OK 2 +- 0.1 [1]")
finally:
    server.kill()
