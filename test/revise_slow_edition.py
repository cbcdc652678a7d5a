#!/usr/bin/env python3
"""Revises a measurement whose dependents take longer to work out than one lookup may."""
import time

from console import TOKEN, Client, start_server

server = start_server()
try:
    curator = Client()
    curator.expect(f"REVISE {TOKEN}", "OK revising edition 1 as ann")
    curator.expect("MEASURE y = 2 +- 0.1", "OK drafted")

    # Each is quick, and on any machine they add up to more than 10 s.
    began, count = time.monotonic(), 0
    while time.monotonic() - began < 14:
        curator.expect(f"DEFINE x{count} = y + ((m_n/m_p + m_e/m_P)^99)^99", "OK drafted")
        count += 1
    assert len(curator.ask("PREVIEW")) == count + 1
    curator.expect("PUBLISH Many long formulas", "OK published edition 2")

    curator.expect(f"REVISE {TOKEN}", "OK revising edition 2 as ann")
    curator.expect("MEASURE y = 3 +- 0.1", "OK drafted")
    preview = curator.ask("PREVIEW")
    assert len(preview) == count + 1, preview
    curator.expect("PUBLISH A new y", "OK published edition 3")
    Client().expect(f"GET x{count - 1} - ((m_n/m_p + m_e/m_P)^99)^99", "OK 3 +- 0.1 [1]")
finally:
    server.kill()
