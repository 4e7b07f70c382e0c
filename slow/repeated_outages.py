#!/usr/bin/env python3
"""Stops the built server seven times, while the most contestants' machines check in every 5 seconds.

After `stet build`, run it as `PROGRAM=$PWD/tmp/main PORT=8080 slow/repeated_outages.py`.
"""
import os
import sys
import tempfile
import threading
import time
from contextlib import contextmanager
from http.client import HTTPException
from pathlib import Path

sys.path.insert(0, str(Path(__file__).resolve().parent.parent / "test"))
from built_server import (
    JUDGE, add_machine, call, check_in, create_contest, running_server, seat_and_start,
)

SEATS, OUTAGES, MAX_WAIT = 1000, 7, 10
is_up = threading.Event()
answered_at, waits, errors = {}, [], []


def keep_checking_in(token):
    while True:
        began, was_up = time.time(), is_up.is_set()
        try:
            check_in(token)
            answered_at[token] = time.time()
            waits.append(time.time() - began)
        except (ConnectionError, HTTPException) as error:
            if was_up and is_up.is_set():
                errors.append(error)
        except (AssertionError, TimeoutError) as error:
            errors.append(error)
        time.sleep(max(began + 5 - time.time(), 0))


def switch_on(number):
    token = add_machine(number)
    threading.Thread(target=keep_checking_in, args=[token], daemon=True).start()
    return token


@contextmanager
def serving_check_ins():
    """Runs the server, and meanwhile counts a lost connection as an error."""
    with running_server():
        is_up.set()
        yield
        is_up.clear()


def wait_for_every_reply():
    since = time.time()
    while not errors and (len(answered_at) < SEATS or min(list(answered_at.values())) < since):
        time.sleep(0.1)


def expect_recovery(outages):
    assert not errors, errors[:3]
    assert max(waits) <= MAX_WAIT, f"a check-in waited {max(waits):.1f} s"
    for shown in call(JUDGE, "GET", "/contests/1")["contestants"]:
        gaps = [(lost["reason"], lost["ruling"]) for lost in shown["interruptions"]]
        assert gaps == [("silent", "pending")] * outages, shown


folder = tempfile.TemporaryDirectory()
os.chdir(folder.name)
with serving_check_ins():
    seat_and_start(create_contest(), [switch_on(n) for n in range(SEATS)])
    wait_for_every_reply()

for outage in range(1, OUTAGES + 1):
    time.sleep(32)
    waits.clear()
    with serving_check_ins():
        wait_for_every_reply()
        print(f"after outage {outage}, the longest wait was {max(waits):.2f} s", flush=True)
        expect_recovery(outage)
        if outage == OUTAGES:
            time.sleep(60)
            expect_recovery(outage)
