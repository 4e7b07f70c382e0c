#!/usr/bin/env python3
"""Has one workstation hold calls open on a small server, while the others have to be served."""
import socket

from built_server import (
    ENV, PLAN, add_machine, call, create_contest, running_server, seat_and_start,
)

ENV["STET_MEMORY"] = "512M"
PROBLEMS = "x" * (8 << 20)
HELD_CALLS = 600


def hold_call(token, route):
    """Sends a request, and never reads the reply."""
    held = socket.socket()
    held.setsockopt(socket.SOL_SOCKET, socket.SO_RCVBUF, 4096)
    held.connect(("127.0.0.1", int(ENV["PORT"])))
    head = f"{route} HTTP/1.1\r\nhost: 127.0.0.1\r\nauthorization: Bearer {token}\r\n\r\n"
    held.sendall(head.encode())
    return held


with running_server():
    greedy, neighbor = add_machine(0), add_machine(1)
    seat_and_start(create_contest({**PLAN, "problems": PROBLEMS}), [greedy, neighbor])
    held = []
    while len(held) < HELD_CALLS:
        held += [hold_call(greedy, "GET /problems") for _ in range(20)]
        assert call(neighbor, "GET", "/problems")["problems"] == PROBLEMS
