#!/usr/bin/env python3
"""Starts the built server with staff tokens that are too short or shared, and the shortest allowed."""
import os
import subprocess

from built_server import COACH, ENV, call, running_server

assert not os.path.exists(ENV.get("DATA", "data"))

for setting, value, bad_token in [
    ("JUDGE_TOKENS", "piotr:4711", "4711"),
    ("COACH_TOKENS", f"anna:{'a' * 32},ewa:{'e' * 15}", "e" * 15),
    ("JUDGE_TOKENS", f"piotr:{COACH}", COACH),  # A coach has this one too.
]:
    env = {**ENV, setting: value}
    refused = subprocess.run([ENV["PROGRAM"]], env=env, capture_output=True, text=True, timeout=30)
    said = refused.stdout + refused.stderr
    assert refused.returncode == 2 and setting in said and bad_token not in said, refused
    assert not os.path.exists(ENV.get("DATA", "data"))

ENV.update(COACH_TOKENS=f"anna:{COACH},ewa:{'e' * 16}", JUDGE_TOKENS=f"piotr:{'p' * 16}")
with running_server():
    for token in ["e" * 16, "p" * 16]:
        call(token, "GET", "/contests")
