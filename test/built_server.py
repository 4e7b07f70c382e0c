"""Starts and calls the built server, for the scripts in test/ and slow/."""
import http.client
import json
import os
import subprocess
import time
from concurrent.futures import ThreadPoolExecutor
from contextlib import contextmanager

COACH, JUDGE = "coach-token-0123456789", "judge-token-0123456789"
ENV = dict(os.environ, COACH_TOKENS=f"anna:{COACH}", JUDGE_TOKENS=f"piotr:{JUDGE}")
SETUP = {"image": "oi-2027", "keyboard": "pl"}
PLAN = {"title": "Day 1", "duration_seconds": 18000, "problems": "…", "solutions": "…"}


def call(token, method, path, body=None, status=200, ascii_only=False):
    connection = http.client.HTTPConnection("127.0.0.1", int(ENV["PORT"]), timeout=60)
    headers = {"authorization": f"Bearer {token}", "content-type": "application/json"}
    data = None if body is None else json.dumps(body, ensure_ascii=ascii_only).encode()
    connection.request(method, path, data, headers)
    reply = connection.getresponse()
    text = reply.read()
    connection.close()
    assert reply.status == status, (method, path, reply.status, text[:300])
    return json.loads(text)


def check_in(token, status=200, **more):
    return call(token, "POST", "/check-in", {"setup": SETUP, **more}, status)


def check_all_in(tokens):
    with ThreadPoolExecutor(16) as pool:
        return list(pool.map(check_in, tokens))


def add_machine(number):
    """Enrolls pc-NUMBER, has it check in, and returns its token."""
    token = call(COACH, "POST", "/workstations", {"name": f"pc-{number}"}, 201)["token"]
    check_in(token)
    return token


def create_contest(plan=PLAN, ascii_only=False):
    """Returns the new contest's path."""
    return f"/contests/{call(COACH, 'POST', '/contests', plan, 201, ascii_only)['id']}"


def seat_and_start(contest, tokens, spares=(), name="Zofia Żółć", ascii_only=False):
    """Seats c-0 at pc-0 and so on, one for each of the tokens, and starts the contest at once."""
    for n in range(len(tokens)):
        seating = {"name": name, "workstation": f"pc-{n}"}
        call(COACH, "PUT", f"{contest}/contestants/c-{n}", seating, ascii_only=ascii_only)

    # Setting up may have taken over 30 seconds, and a silent machine holds up the start.
    check_all_in([*tokens, *spares])
    call(COACH, "POST", f"{contest}/start", {"in_seconds": 0})


def wait_for_server():
    for _ in range(600):
        try:
            call(COACH, "GET", "/contests")
            return
        except ConnectionError:
            time.sleep(0.05)
    raise SystemExit("the server didn't start")


@contextmanager
def running_server():
    """Runs the server for a `with` block, and then kills it as a crash would. Its data stays."""
    with open("server.log", "a") as log:
        server = subprocess.Popen([ENV["PROGRAM"]], env=ENV, stderr=log)

    try:
        wait_for_server()
        yield
    finally:
        server.kill()
        server.wait()
