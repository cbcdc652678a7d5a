#!/usr/bin/env python3
"""Traces a number through 1,000 editions of 30 constants, in each of which it's different."""
import time

from console import TOO_COSTLY, Client, Server

EDITIONS = 1000


def publish_editions():
    """Returns what GET gave for m_p in each edition."""
    curator = Client()
    replies = [curator.ask("GET m_p")]
    for number in range(2, EDITIONS + 1):
        curator.revise(number - 1)
        if number == 2:
            curator.enter("DEFINE heavy = m_n / m_p + m_e / m_P")
        curator.enter(f"MEASURE Ar_p = 1.{number:04} +- 1e-9")
        curator.ask("PREVIEW")
        curator.expect("PUBLISH Next", f"OK published edition {number}")
        replies.append(curator.ask("GET m_p"))
    assert len(curator.ask("LIST")) == 30
    return replies


def trace(replies):
    client = Client()
    client.expect("HISTORY m_p", [f"{at + 1} {reply}" for at, reply in enumerate(replies)])
    client.expect("HISTORY c", [f"1-{EDITIONS} OK 299792458 +- 0 [m s^-1]"])
    assert client.ask(f"CHECK m_p = {replies[499].split()[1]}").endswith("; editions 500")
    client.expect("CHECK Ar_p = 1.10", "OK matches (same value); editions 950-1000")
    moved = [line.split()[1] for line in client.ask("COMPARE 1 latest")]
    assert moved == ["Ar_p", "heavy", "m_p"], moved

    # Every line repeats the longest target that a request can have.
    assert len(client.ask("HISTORY Ar_p IN " + "1." + "0" * 4078)) == EDITIONS


def trace_a_costly_formula():
    """One edition is within a lookup's limits, and all of them together aren't."""
    history, check, other = Client(), Client(), Client()
    formula = "+".join(["(heavy^99)^99"] * 4)
    assert other.ask(f"GET {formula}").startswith("OK ")

    history.send(f"HISTORY {formula}")
    check.send(f"CHECK {formula} = 1")
    began = time.monotonic()
    other.expect("GET c", "OK 299792458 +- 0 [m s^-1]")
    assert time.monotonic() - began < 3, "a lookup waited for someone else's question"
    for client in (history, check):
        assert client.receive() == TOO_COSTLY
        client.expect("GET 1 + 1", "OK 2 +- 0 [1]")


with Server():
    trace(publish_editions())
    trace_a_costly_formula()
