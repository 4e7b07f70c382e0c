"""Starts and calls the built server, for the scripts in this folder."""
import http.client
import json
import os
import subprocess
import time

COACH, JUDGE = "coach-token-0123456789", "judge-token-0123456789"
ENV = dict(os.environ, COACH_TOKENS=f"anna:{COACH}", JUDGE_TOKENS=f"piotr:{JUDGE}")
SETUP = {"image": "oi-2027", "keyboard": "pl"}


def call(token, method, path, body=None, status=200, ascii_only=False):
    connection = http.client.HTTPConnection("127.0.0.1", int(ENV["PORT"]), timeout=60)
    headers = {"authorization": f"Bearer {token}", "content-type": "application/json"}
    data = None if body is None else json.dumps(body, ensure_ascii=ascii_only).encode()
    connection.request(method, path, data, headers)
    reply = connection.getresponse()
    text = reply.read()
    connection.close()
    assert reply.status == status, (method, path, reply.status, text[:300])
    return json.loads(text)


def check_in(token, status=200, **more):
    return call(token, "POST", "/check-in", {"setup": SETUP, **more}, status)


def start_server():
    server = subprocess.Popen([ENV["PROGRAM"]], env=ENV, stderr=open("server.log", "a"))
    for _ in range(600):
        try:
            call(COACH, "GET", "/contests")
            return server
        except ConnectionError:
            time.sleep(0.05)
    server.kill()
    raise SystemExit("the server didn't start")
