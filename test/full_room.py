#!/usr/bin/env python3
"""Runs the built server through a contest with the most machines and the largest texts allowed."""
import time
from concurrent.futures import ThreadPoolExecutor

from built_server import (
    COACH, JUDGE, PLAN, add_machine, call, check_all_in, check_in, create_contest, running_server,
    seat_and_start,
)

MACHINES, SEATS, FAILURES = 1000, 950, 60
DOCUMENT = "ż" * (4 << 20)  # 8 MiB
CONTENT = "\x01" * (1 << 20)  # JSON writes each of these as six bytes.


def fill_room():
    tokens = [add_machine(n) for n in range(MACHINES)]
    assert call(COACH, "POST", "/workstations", {"name": "extra"}, 409)["error"] == "room_full"

    plan = {**PLAN, "problems": DOCUMENT, "solutions": DOCUMENT}
    call(COACH, "POST", "/contests", {**plan, "problems": DOCUMENT + "!"}, 400)
    seat_and_start(create_contest(plan), tokens[:SEATS], spares=tokens[SEATS:])
    return tokens


def report_failure(n):
    call(JUDGE, "POST", f"/workstations/pc-{n}/failure", {"reason": "A fuse blew"})


def fail_machines(tokens):
    assert call(tokens[0], "GET", "/problems")["problems"] == DOCUMENT
    snapshot = {"assignment": check_in(tokens[0])["assignment"], "revision": 1, "content": CONTENT}
    check_in(tokens[0], 400, snapshot={**snapshot, "content": CONTENT + "!"})
    assert check_in(tokens[0], snapshot=snapshot)["snapshot"] == "saved"
    for n in range(FAILURES):
        report_failure(n)


def restore_work(tokens):
    began = time.time()
    orders = check_all_in(tokens)
    print(f"{MACHINES} check-ins took {time.time() - began:.1f} s")
    assert {told["instruction"] for told in orders[:FAILURES]} == {"lock"}
    assert {told["instruction"] for told in orders[FAILURES:SEATS]} == {"open"}
    for token, told in zip(tokens[SEATS:], orders[SEATS:]):
        who = told["contestant"]["id"]
        assert told["restore"]["content"] == (CONTENT if who == "c-0" else "")
        after = check_in(token, snapshot={"assignment": told["assignment"], **told["restore"]})
        assert (after["snapshot"], after["instruction"]) == ("restored", "open")
        ruling = f"/contests/1/contestants/{who}/interruptions/1/ruling"
        call(JUDGE, "POST", ruling, {"decision": "approve"})

    statuses = [each["status"] for each in call(COACH, "GET", "/contests/1")["contestants"]]
    assert statuses.count("needs_spare") == FAILURES - (MACHINES - SEATS)
    assert len(call(COACH, "GET", "/workstations")["workstations"]) == MACHINES
    assert call(COACH, "POST", "/contests/1/release", status=409)["error"] == "time_remaining"
    call(tokens[-1], "GET", "/solutions", status=403)


def place_contestants(tokens):
    """A judge takes two repaired machines with the longest setup, while others wait for spares."""
    label = "😀" * 200
    setup = {"image": label, "keyboard": label}
    placings = [("c-0", "move", {"accept_setup": setup}, CONTENT), ("z" * 40, "admit", {"name": label}, "")]
    for n, (who, route, fields, content) in enumerate(placings):
        call(JUDGE, "POST", f"/workstations/pc-{n}/repair")
        check_in(tokens[n], setup=setup)
        began = time.time()
        body = {"workstation": f"pc-{n}", "reason": label, **fields}
        call(JUDGE, "POST", f"/contests/1/contestants/{who}/{route}", body, ascii_only=True)
        print(f"{route} took {time.time() - began:.2f} s")

        told = check_in(tokens[n], setup=setup)
        assert told["restore"]["content"] == content
        assert [placing["setup"] for placing in told["contestant"]["placings"]] == [setup]
        snapshot = {"assignment": told["assignment"], **told["restore"]}
        assert check_in(tokens[n], setup=setup, snapshot=snapshot)["instruction"] == "open"


def time_check_ins(tokens):
    began = time.time()
    check_all_in(tokens)
    return time.time() - began


def lose_half_the_room(tokens):
    """Each failed machine's check-in looks for spares, which mustn't crowd out the others' work."""
    half = MACHINES // 2
    with ThreadPoolExecutor(half) as pool:
        list(pool.map(report_failure, range(FAILURES, half)))

    working, failed = time_check_ins(tokens[half:]), time_check_ins(tokens[:half])
    print(f"the working half checked in in {working:.1f} s, and the failed half in {failed:.1f} s")
    assert failed < 5 + 20 * working, "the search for spares is too slow"


with running_server():
    tokens = fill_room()
    fail_machines(tokens)

with running_server():
    restore_work(tokens)
    place_contestants(tokens)
    lose_half_the_room(tokens)
