#!/usr/bin/env python3
"""Opens and revises an edition whose definitions would be refused today.

since_refused/data.tar.xz is a data folder that an earlier server wrote. Its edition 2 adds dx and
dy, each 0 +- 1 mm, and the two constants that are shown below.
"""
import tarfile
from pathlib import Path

from console import Client, Server, start_draft, warning_of


def read_old_edition():
    client = Client()
    client.expect("USE 2 SI", "OK edition 2 SI")
    client.expect("SHOW p", "OK DEFINE p = 2 [hbar] * Ar_n")
    client.expect("SHOW r", "OK DEFINE r = sqrt(dx^2 + dy^2)")
    client.expect("GET p", "OK 20173298.3212 +- 0.008 [kg m^-1 s^-2]")
    client.expect("GET r", "OK 0 +- 0 [m]")


def expect_revised(client):
    client.expect("GET p", "OK 20173298.33 +- 0.006 [kg m^-1 s^-2]")
    client.expect("GET r", "OK 0.003 +- 0.001 [m]")


def revise_old_edition():
    curator = start_draft(edition=2)
    curator.enter("MEASURE Ar_n = 1.0086649165 +- 3e-10")
    curator.expect("GET r", "OK 0 +- 0 [m]")
    assert curator.ask("MEASURE dx = 0 +- 2 [mm]").startswith("ERR dependent r ")
    curator.enter("MEASURE dx = 3 +- 1 [mm]")
    expect_revised(curator)
    assert len(curator.ask("PREVIEW")) == 5
    curator.expect("PUBLISH Revised", warning_of("1 line was"))
    curator.expect("PUBLISH Revised", "OK published edition 3")


with tarfile.open(Path(__file__).parent / "since_refused" / "data.tar.xz") as archive:
    archive.extractall()

with Server() as server:
    read_old_edition()
    revise_old_edition()

    server.kill_and_restart()
    read_old_edition()
    expect_revised(Client())
