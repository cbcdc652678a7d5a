#!/usr/bin/env python3
"""Sends each kind of long line, and asks for each kind of long reply, while drafts fill the memory.

However little is left, a request gets its whole reply or is refused, and the draft is kept.
"""
from console import SHORT_OF_MEMORY, Server, start_draft, warning_of

LINKS, LATEST = 700, 150
NOTE = "x" * 3000


def link(i):
    return f"link{i}".ljust(64, "_")


def ones(count):
    return "+".join("1" * count)


REQUESTS = [
    "PREVIEW",
    "PREVIEW OVER 0",
    "LIST",
    "EDITIONS",
    "COMPARE 1 latest",
    f"HISTORY number IN 1{' ' * 4000}* 1",
    f"GET {ones(2000)}",
    f"SOURCES {link(0)} + {ones(2000)}",
    f"CHECK {ones(2000)} = 2000",
    f"DEFINE {link(0)} = {link(LINKS)}",  # The refusal gives the whole cycle.
    f"DEFINE more = {ones(2000)} + nothing",
    "HELP".rjust(65536),
]


def publish(changes, edition):
    curator = start_draft(edition - 1)
    for change in changes:
        curator.enter(change)
    curator.ask("PREVIEW")
    curator.expect(f"PUBLISH {NOTE}", f"OK published edition {edition}")
    curator.expect("QUIT", "OK goodbye")


def start_long_draft():
    curator = start_draft(LATEST)
    curator.enter(f"MEASURE {link(0)} = 2 +- 1")
    for i in range(300):
        curator.enter(f"DEFINE new{i} = 1 # {NOTE}")
    return curator


def fill_memory(others):
    """Grows the others' drafts by less and less, until nothing fits. Pauses along the way."""
    for terms in (2000, 400, 100, 20, 1):
        for i, other in enumerate(others):
            reply = other.ask(f"DEFINE more{terms} = {ones(terms)}")
            if reply in SHORT_OF_MEMORY:
                break
            assert reply == "OK drafted", reply
            if i % 5 == 0:
                yield
        yield


with Server(STET_MEMORY="64M"):
    others = [start_draft(curator="bo") for _ in range(200)]
    for number in range(2, LATEST):
        publish([f"DEFINE number = {number}"], number)
    chain = [f"DEFINE {link(i + 1)} = {link(i)} # {NOTE}" for i in range(LINKS)]
    publish([f"MEASURE {link(0)} = 1 +- 1"] + chain, LATEST)

    curator, latecomer = start_long_draft(), start_long_draft()
    whole = [curator.ask(request) for request in REQUESTS]
    assert not any(reply in SHORT_OF_MEMORY for reply in whole)
    replies = list(whole)
    for _ in fill_memory(others):
        for request, wanted in zip(REQUESTS, whole):
            reply = curator.ask(request)
            assert reply == wanted or reply in SHORT_OF_MEMORY, f"{request[:20]} gave {reply[:3]}"
            replies.append(reply)

    # A preview that's refused doesn't count as shown, and doesn't undo one that was.
    assert latecomer.ask("PREVIEW") in SHORT_OF_MEMORY and curator.ask("PREVIEW") in SHORT_OF_MEMORY
    refused = 1 + sum(isinstance(reply, str) and reply.startswith("ERR ") for reply in replies)
    for other in others:
        other.expect("DISCARD", "OK discarded")
    latecomer.expect("PUBLISH Unseen", "ERR state PREVIEW the draft as it is now first")
    latecomer.expect("DISCARD", "OK discarded")
    curator.expect("PUBLISH Kept", warning_of(f"{refused} lines were"))
    curator.expect("PUBLISH Kept", f"OK published edition {LATEST + 1}")
    curator.expect(f"COMPARE {LATEST} latest", whole[0])
