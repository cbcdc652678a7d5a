#!/usr/bin/env python3
"""Starts a second server on data that's in use, and a third with a curator who has no token."""
from console import PORT, Client, Server, launch


def exit_code(**settings):
    other = launch(port=PORT + 1, **settings)
    try:
        return other.wait(60)
    finally:
        other.kill()


with Server():
    assert exit_code(data="data") == 3
    Client().expect("GET c", "OK 299792458 +- 0 [m s^-1]")
    assert exit_code(data="other", CURATORS="ann") == 2
