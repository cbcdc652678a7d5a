#!/usr/bin/env python3
"""Revises a full edition in which most constants depend on hundreds of measurements.

That takes more memory than a lookup may, and its preview takes more time.
"""
from console import TOKEN, Client, start_server

MEASUREMENTS, DEPENDENTS = 625, 1345
FACTOR = "(c^2 * 1.23457 / 6.00043)"


def publish(curator, changed, edition):
    preview = curator.ask("PREVIEW")
    assert len(preview) == changed, preview[:80]
    curator.expect("PUBLISH Next", f"OK published edition {edition}")
    curator.expect(f"REVISE {TOKEN}", f"OK revising edition {edition} as ann")


server = start_server()
try:
    curator = Client()
    curator.expect(f"REVISE {TOKEN}", "OK revising edition 1 as ann")
    for i in range(MEASUREMENTS):
        curator.expect(f"MEASURE y{i} = 2 +- 0.1 [kg]", "OK drafted")

    # The edition is much quicker to fill while `mean` has only one source.
    curator.expect("DEFINE mean = y0", "OK drafted")
    for i in range(1, DEPENDENTS + 1):
        curator.expect(f"DEFINE x{i} = {i} * mean * {FACTOR}", "OK drafted")
    publish(curator, MEASUREMENTS + 1 + DEPENDENTS, edition=2)

    total = "+".join(f"y{i}" for i in range(MEASUREMENTS))
    curator.expect(f"DEFINE mean = ({total}) / {MEASUREMENTS}", "OK drafted")
    publish(curator, 1 + DEPENDENTS, edition=3)

    curator.expect("MEASURE y0 = 2.625 +- 0.1 [kg]", "OK drafted")
    publish(curator, 2 + DEPENDENTS, edition=4)
    Client().expect(f"GET x1000 / {FACTOR}", "OK 2001 +- 4 [kg]")
finally:
    server.kill()
