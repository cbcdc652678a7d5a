#!/usr/bin/env python3
"""Makes a revision that needs more than the server's memory limit, as README.md describes."""
from console import TOO_COSTLY, Client, Server, enter_wide_draft, start_draft, warning_of

with Server(STET_MEMORY="64M"):
    curator = start_draft()
    total = enter_wide_draft(curator, measurements=300, dependents=400)
    assert len(curator.ask("PREVIEW")) == 701

    curator.expect(f"DEFINE hub = ({total}) * pi^9", TOO_COSTLY)
    curator.expect("PUBLISH As it was", warning_of("1 line was"))
    curator.expect("PUBLISH As it was", "OK published edition 2")
    Client().expect("GET x400", "OK 800 +- 40 [1]")
