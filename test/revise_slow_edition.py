#!/usr/bin/env python3
"""Revises a measurement whose dependents take longer to work out than one lookup may."""
import time

from console import Client, Server, start_draft

with Server():
    curator = start_draft()
    curator.enter("MEASURE y = 2 +- 0.1")

    # Each is quick, and on any machine they add up to more than 10 s.
    began, count = time.monotonic(), 0
    while time.monotonic() - began < 14:
        curator.enter(f"DEFINE x{count} = y + ((m_n/m_p + m_e/m_P)^99)^99")
        count += 1
    assert len(curator.ask("PREVIEW")) == count + 1
    curator.expect("PUBLISH Many long formulas", "OK published edition 2")

    curator.revise(edition=2)
    curator.enter("MEASURE y = 3 +- 0.1")
    preview = curator.ask("PREVIEW")
    assert len(preview) == count + 1, preview
    curator.expect("PUBLISH A new y", "OK published edition 3")
    Client().expect(f"GET x{count - 1} - ((m_n/m_p + m_e/m_P)^99)^99", "OK 3 +- 0.1 [1]")
