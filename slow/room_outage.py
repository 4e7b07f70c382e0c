#!/usr/bin/env python3
"""Stops the built server for a whole contest of the most contestants, and settles it in one credit.

After `stet build`, run it as `PROGRAM=$PWD/tmp/main PORT=8080 slow/room_outage.py`.
"""
import os
import sys
import tempfile
import time
from pathlib import Path

sys.path.insert(0, str(Path(__file__).resolve().parent.parent / "test"))
from built_server import (
    COACH, JUDGE, PLAN, add_machine, call, check_all_in, create_contest, running_server,
    seat_and_start,
)

SEATS, SECONDS = 1000, 8


def settle_outage(tokens):
    began = time.time()
    orders = check_all_in(tokens)
    print(f"recording {SEATS} gaps took {time.time() - began:.1f} s")
    for told in orders:
        assert (told["status"], told["contestant"]["pending_seconds"]) == ("awaiting_ruling", SECONDS)
        assert [lost["reason"] for lost in told["contestant"]["interruptions"]] == ["silent"]

    assert call(COACH, "POST", "/contests/1/release", status=409)["error"] == "time_remaining"
    outage = {"from": orders[0]["starts_at"], "to": orders[-1]["now"], "reason": "Power cut"}
    for shown in call(JUDGE, "POST", "/contests/1/credits", outage)["contestants"]:
        assert (shown["seconds_left"], shown["pending_seconds"]) == (SECONDS, 0)


folder = tempfile.TemporaryDirectory()
os.chdir(folder.name)
with running_server():
    tokens = [add_machine(n) for n in range(SEATS)]
    seat_and_start(create_contest({**PLAN, "duration_seconds": SECONDS}), tokens)

time.sleep(31)
with running_server():
    settle_outage(tokens)
