#!/usr/bin/env python3
"""Stops the built server seven times, while the most contestants' machines check in every 5 seconds.

After `stet build`, run it as `PROGRAM=$PWD/tmp/main PORT=8080 slow/repeated_outages.py`.
"""
import os
import sys
import tempfile
import threading
import time
from http.client import HTTPException
from pathlib import Path

sys.path.insert(0, str(Path(__file__).resolve().parent.parent / "test"))
from built_server import COACH, JUDGE, call, check_in, start_server

SEATS, OUTAGES, MAX_WAIT = 1000, 7, 10
is_over = threading.Event()
is_up = threading.Event()
answered_at, waits, errors = {}, [], []


def keep_checking_in(token):
    while not is_over.is_set():
        began, was_up = time.time(), is_up.is_set()
        try:
            check_in(token)
            answered_at[token] = time.time()
            waits.append(time.time() - began)
        except (ConnectionError, HTTPException) as error:
            if was_up and is_up.is_set():
                errors.append(error)
        except (AssertionError, TimeoutError) as error:
            errors.append(error)
        is_over.wait(began + 5 - time.time())


def start_contest():
    plan = {"title": "Day 1", "duration_seconds": 18000, "problems": "…", "solutions": "…"}
    call(COACH, "POST", "/contests", plan, 201)
    for n in range(SEATS):
        token = call(COACH, "POST", "/workstations", {"name": f"pc-{n}"}, 201)["token"]
        check_in(token)
        call(COACH, "PUT", f"/contests/1/contestants/c-{n}", {"name": "Ala", "workstation": f"pc-{n}"})
        threading.Thread(target=keep_checking_in, args=[token], daemon=True).start()

    call(COACH, "POST", "/contests/1/start", {"in_seconds": 0})


def wait_for_every_reply():
    since = time.time()
    while not errors and (len(answered_at) < SEATS or min(list(answered_at.values())) < since):
        time.sleep(0.1)


def expect_recovery(outages):
    assert not errors, errors[:3]
    assert max(waits) <= MAX_WAIT, f"a check-in waited {max(waits):.1f} s"
    for shown in call(JUDGE, "GET", "/contests/1")["contestants"]:
        gaps = [(lost["reason"], lost["ruling"]) for lost in shown["interruptions"]]
        assert gaps == [("silent", "pending")] * outages, shown


folder = tempfile.TemporaryDirectory()
os.chdir(folder.name)
server = start_server()
is_up.set()
try:
    start_contest()
    wait_for_every_reply()
    for outage in range(1, OUTAGES + 1):
        is_up.clear()
        server.kill()
        server.wait()
        time.sleep(32)
        waits.clear()
        server = start_server()
        is_up.set()
        wait_for_every_reply()
        print(f"after outage {outage}, the longest wait was {max(waits):.2f} s", flush=True)
        expect_recovery(outage)

    time.sleep(60)
    expect_recovery(OUTAGES)
finally:
    is_over.set()
    server.kill()
    server.wait()
