#!/usr/bin/env python3
"""Has one workstation hold calls open on a small server, while the others have to be served."""
import socket

from built_server import COACH, ENV, call, check_in, start_server

ENV["STET_MEMORY"] = "512M"
PROBLEMS = "x" * (8 << 20)
HELD_CALLS = 600


def start_contest():
    plan = {"title": "Day 1", "duration_seconds": 18000, "problems": PROBLEMS, "solutions": "…"}
    call(COACH, "POST", "/contests", plan, 201)
    tokens = []
    for name in ["pc-1", "pc-2"]:
        tokens.append(call(COACH, "POST", "/workstations", {"name": name}, 201)["token"])
        check_in(tokens[-1])
        call(COACH, "PUT", f"/contests/1/contestants/at-{name}", {"name": "Jan", "workstation": name})

    call(COACH, "POST", "/contests/1/start", {"in_seconds": 0})
    return tokens


def hold_call(token, route):
    """Sends a request, and never reads the reply."""
    held = socket.socket()
    held.setsockopt(socket.SOL_SOCKET, socket.SO_RCVBUF, 4096)
    held.connect(("127.0.0.1", int(ENV["PORT"])))
    head = f"{route} HTTP/1.1\r\nhost: 127.0.0.1\r\nauthorization: Bearer {token}\r\n\r\n"
    held.sendall(head.encode())
    return held


server = start_server()
try:
    greedy, neighbor = start_contest()
    held = []
    while len(held) < HELD_CALLS:
        held += [hold_call(greedy, "GET /problems") for _ in range(20)]
        assert call(neighbor, "GET", "/problems")["problems"] == PROBLEMS
finally:
    server.kill()
    server.wait()
