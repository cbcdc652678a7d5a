#!/usr/bin/env python3
"""Starts a second server on data that's in use, and a third with a curator who has no token."""
import os
import subprocess

from console import PORT, TOKEN, Client, start_server


def exit_code(data, curators):
    return subprocess.run(
        [os.environ["PROGRAM"], "--listen", f"127.0.0.1:{PORT + 1}", "--data", data],
        env={**os.environ, "CURATORS": curators},
        timeout=60,
    ).returncode


server = start_server()
try:
    assert exit_code("data", f"ann:{TOKEN}") == 3
    Client().expect("GET c", "OK 299792458 +- 0 [m s^-1]")
    assert exit_code("other", "ann") == 2
finally:
    server.kill()
