#!/usr/bin/env python3
"""Types README.md's examples into a new server, in order, and expects the replies that it shows."""
import re
from pathlib import Path

from console import Client, Server

README = (Path(__file__).parent.parent / "README.md").read_text()
CURATORS = re.search(r"^    CURATORS=(\S+) ", README, re.MULTILINE)[1]
EXCHANGES = re.findall(r"^    > (.*)\n((?:    [^>].*\n)*)", README, re.MULTILINE)

assert any(request.startswith("PUBLISH ") for request, _ in EXCHANGES), "there are no examples"
with Server(CURATORS=CURATORS):
    client = Client()
    for request, shown in EXCHANGES:
        reply = client.ask(request)
        lines = [reply] if isinstance(reply, str) else [f"LINES {len(reply)}", *reply]
        assert lines == [line.strip() for line in shown.splitlines()], f"{request} gave {lines}"
