#!/usr/bin/env python3
"""Revises a full edition in which most constants depend on hundreds of measurements.

That takes more memory than a lookup may, and its preview takes more time.
"""
from console import Client, Server, enter_wide_draft, start_draft

MEASUREMENTS, DEPENDENTS = 625, 1345
FACTOR = "(c^2 * 1.23457 / 6.00043)"


def publish(curator, changed, edition):
    preview = curator.ask("PREVIEW")
    assert len(preview) == changed, preview[:80]
    curator.expect("PUBLISH Next", f"OK published edition {edition}")
    curator.revise(edition)


with Server():
    curator = start_draft()
    total = enter_wide_draft(curator, MEASUREMENTS, DEPENDENTS, units="[kg]", factor=FACTOR)
    publish(curator, MEASUREMENTS + 1 + DEPENDENTS, edition=2)

    curator.enter(f"DEFINE hub = ({total}) / {MEASUREMENTS}")
    publish(curator, 1 + DEPENDENTS, edition=3)

    curator.enter("MEASURE y0 = 2.625 +- 0.1 [kg]")
    publish(curator, 2 + DEPENDENTS, edition=4)
    Client().expect(f"GET x1000 / {FACTOR}", "OK 2001 +- 4 [kg]")
