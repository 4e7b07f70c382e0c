#!/usr/bin/env python3
"""Sends the largest texts that the server allows through each route, however JSON spells them."""
import json
import time

from built_server import (
    COACH, JUDGE, add_machine, call, check_in, create_contest, running_server,
    seat_and_start,
)

MIB = 1 << 20

# One of each size in UTF-8, and those that JSON has to escape in two bytes and in six.
CHARACTERS = ["x", "ż", "≤", "😀", '"', "\x01"]


def fill(character, size):
    count, rest = divmod(size, len(character.encode()))
    return character * count + "." * rest


def send(token, method, path, body=None, status=200):
    return call(token, method, path, body, status, ascii_only=True)


def start_largest_contest(pc, character, seconds, released):
    plan = {
        "title": character * 200,
        "duration_seconds": seconds,
        "problems": "P" + fill(character, 8 * MIB - 1),
        "solutions": "S" + fill(character, 8 * MIB - 1),
    }
    path = create_contest(plan, ascii_only=True)
    for earlier, solutions in released:
        assert send(pc, "GET", earlier) == {"solutions": solutions}

    send(COACH, "PUT", path, plan)
    send(COACH, "PUT", path, {**plan, "solutions": plan["solutions"] + "!"}, 400)
    seat_and_start(path, [pc], name=character * 200, ascii_only=True)
    return path, plan


def release_solutions(pc, character, released):
    path, plan = start_largest_contest(pc, character, 1, released)
    while check_in(pc)["status"] != "finished":
        time.sleep(0.1)

    send(COACH, "POST", f"{path}/release")
    assert send(pc, "GET", "/solutions")["solutions"] == plan["solutions"]
    return f"{path}/solutions", plan["solutions"]


def move_work(pc, spare, released):
    path, plan = start_largest_contest(pc, CHARACTERS[-1], 18000, released)
    assert send(pc, "GET", "/problems")["problems"] == plan["problems"]

    assignment = check_in(pc)["assignment"]
    for revision, character in enumerate(CHARACTERS, 1):
        setup = {"image": character * 200, "keyboard": character * 200}
        work = {"revision": revision, "content": fill(character, MIB)}
        report = {"setup": setup, "snapshot": {"assignment": assignment, **work}}
        assert send(pc, "POST", "/check-in", report)["snapshot"] == "saved"
        assert send(JUDGE, "GET", f"{path}/contestants/c-0/work") == work
        no_files = {"assignment": assignment, "revision": 0, "content": ""}
        assert check_in(pc, snapshot=no_files)["restore"] == work

    check_in(spare)  # It may have been silent for over 30 seconds, and then it wouldn't be picked.
    last_work = {**work, "revision": work["revision"] + 1}
    last = {**report, "snapshot": {"assignment": assignment, **last_work}, "fault": "😀" * 200}
    last["fault"] += "x" * (8 * MIB - len(json.dumps(last)))  # This fills the largest body.
    listed = send(JUDGE, "GET", "/workstations")
    send(pc, "POST", "/check-in", {**last, "fault": last["fault"] + "x"}, 413)
    assert send(JUDGE, "GET", "/workstations") == listed
    assert send(JUDGE, "GET", f"{path}/contestants/c-0/work") == work

    told = send(pc, "POST", "/check-in", last)
    assert (told["snapshot"], told["status"]) == ("saved", "out_of_service")
    assert send(JUDGE, "GET", "/workstations")["workstations"][0]["fault"] == "😀" * 200
    assert check_in(spare, setup=setup)["restore"] == last_work


with running_server():
    pc, spare = add_machine(0), add_machine(1)
    released = []
    for character in CHARACTERS:
        released.append(release_solutions(pc, character, released))

    move_work(pc, spare, released)
