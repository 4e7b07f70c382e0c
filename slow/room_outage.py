#!/usr/bin/env python3
"""Stops the built server for a whole contest of the most contestants, and settles it in one credit.

After `stet build`, run it as `PROGRAM=$PWD/tmp/main PORT=8080 slow/room_outage.py`.
"""
import os
import sys
import tempfile
import time
from concurrent.futures import ThreadPoolExecutor
from pathlib import Path

sys.path.insert(0, str(Path(__file__).resolve().parent.parent / "test"))
from built_server import COACH, JUDGE, call, check_in, start_server

SEATS, SECONDS = 1000, 8


def start_contest():
    plan = {"title": "Day 1", "duration_seconds": SECONDS, "problems": "…", "solutions": "…"}
    call(COACH, "POST", "/contests", plan, 201)
    tokens = []
    for n in range(SEATS):
        tokens.append(call(COACH, "POST", "/workstations", {"name": f"pc-{n}"}, 201)["token"])
        check_in(tokens[-1])
        call(COACH, "PUT", f"/contests/1/contestants/c-{n}", {"name": "Ala", "workstation": f"pc-{n}"})

    for token in tokens:
        check_in(token)  # Seating may have taken over 30 seconds, and a silence holds up the start.

    call(COACH, "POST", "/contests/1/start", {"in_seconds": 0})
    return tokens


def settle_outage(tokens):
    began = time.time()
    with ThreadPoolExecutor(16) as pool:
        orders = list(pool.map(check_in, tokens))

    print(f"recording {SEATS} gaps took {time.time() - began:.1f} s")
    for told in orders:
        assert (told["status"], told["contestant"]["pending_seconds"]) == ("awaiting_ruling", SECONDS)
        assert [lost["reason"] for lost in told["contestant"]["interruptions"]] == ["silent"]

    assert call(COACH, "POST", "/contests/1/release", status=409)["error"] == "time_remaining"
    outage = {"from": orders[0]["starts_at"], "to": orders[-1]["now"], "reason": "Power cut"}
    for shown in call(JUDGE, "POST", "/contests/1/credits", outage)["contestants"]:
        assert (shown["seconds_left"], shown["pending_seconds"]) == (SECONDS, 0)


folder = tempfile.TemporaryDirectory()
os.chdir(folder.name)
server = start_server()
try:
    tokens = start_contest()
    server.kill()
    server.wait()
    time.sleep(31)
    server = start_server()
    settle_outage(tokens)
finally:
    server.kill()
    server.wait()
