#!/usr/bin/env python3
"""Pipes in a file of commands whose last line has no newline, and so isn't run."""
import socket

from console import TOKENS, Client, Server

with Server():
    curator = Client()
    commands = f"REVISE {TOKENS['ann']}\nDEFINE two = 2\nPREVIEW\nPUBLISH Two"
    curator.socket.sendall(commands.encode())
    curator.socket.shutdown(socket.SHUT_WR)
    assert curator.replies.read().splitlines() == [
        "OK revising edition 1 as ann",
        "OK drafted",
        "LINES 1",
        "added two 2 +- 0 [1]; DEFINE two = 2",
    ]
    assert len(Client().ask("EDITIONS")) == 1
