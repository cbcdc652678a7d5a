#!/usr/bin/env python3
"""Opens editions that were saved before quantities were marked as rounded.

unmarked/data.tar.xz is a data folder that such a server wrote, and unmarked/listings.txt is what it
gave for LIST. Edition 2 adds `gap = sqrt(2)^2 - 2`, and edition 3 adds the constants named below.
"""
import tarfile
from pathlib import Path

from console import Client, Server, start_draft

FOLDER = Path(__file__).parent / "unmarked"
GAP = "OK -2.0873530055533913461e-60 +- 0 [1]"
UNROUNDED = ["hbar", "m_e", "y", "whole_root", "circle", "sixty_digits"]
ROUNDED = [
    "t_P", "gap", "root", "through_root", "huge", "long_product", "long_sum", "long_effect",
    "long_literal", "long_value", "long_uncertainty", "long_unit",
]


def expect_marks(client):
    for name in UNROUNDED:
        client.expect(f"GET {name} / {name} + 1e-70 - 1", "OK 1e-70 +- 0 [1]")
    for name in ROUNDED:
        client.expect(f"GET {name} / {name} + 1e-70 - 1", "OK 0 +- 0 [1]")


def read_old_editions():
    client, listings = Client(), []
    for number in (1, 2, 3):
        client.expect(f"USE {number} SI", f"OK edition {number} SI")
        listings += [f"{number} {line}" for line in client.ask("LIST")]
        client.expect("GET t_P - sqrt(hbar * G / c^5)", "OK 0 +- 0 [s]")
        client.expect("GET l_P^2 - hbar * G / c^3", "OK 0 +- 0 [m^2]")
        client.expect("GET l_P * m_P - hbar / c", "OK 0 +- 0 [kg m]")
        client.expect("GET sqrt(8) - 2 * sqrt(2)", "OK 0 +- 0 [1]")
        client.expect("GET 1 / (sqrt(2)^2 - 2)", "ERR math division by zero")
        client.expect("GET l_P^6 * m_P^6", "OK 1.8946663802304697424e-255 +- 0 [kg^6 m^6]")
        client.expect("SOURCES l_P^6 * m_P^6", [])
        client.expect("GET l_P", "OK 1.6162550244237052865e-35 +- 1.81621e-40 [m]")
        if number > 1:
            client.expect("GET gap", GAP)

    assert listings == (FOLDER / "listings.txt").read_text().splitlines()
    expect_marks(client)


def revise_old_edition():
    """A constant moves only if it's worked out again, and then the preview shows it."""
    curator = start_draft(edition=3)
    for name in ("long_value", "long_unit", "long_literal"):
        curator.enter(curator.ask(f"SHOW {name}").removeprefix("OK "))
    curator.expect("PREVIEW", [])

    curator.enter("MEASURE y = 5 +- 1")
    curator.expect("GET gap", GAP)
    curator.expect("GET long_literal / long_literal + 1e-70 - 1", "OK 0 +- 0 [1]")
    curator.enter("MEASURE y = 3 +- 1")
    curator.enter("DEFINE gap = sqrt(2)^2 - 2")
    shift = "-2.0873530055533913461e-60 +- 0 [1] -> 0 +- 0 [1] (up, 1 relative)"
    curator.expect("PREVIEW", [f"moved gap {shift}"])
    curator.expect("PUBLISH No gap", "OK published edition 4")


with tarfile.open(FOLDER / "data.tar.xz") as archive:
    archive.extractall()

with Server() as server:
    read_old_editions()
    revise_old_edition()

    server.kill_and_restart()
    read_old_editions()
    Client().expect("GET gap", "OK 0 +- 0 [1]")
