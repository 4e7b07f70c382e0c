#!/usr/bin/env python3
"""Sends the built server the largest texts that NOTES.md allows."""
from built_server import COACH, call, start_server

DOCUMENT = "ż" * (4 << 20)  # 8 MiB

server = start_server()
try:
    plan = {"title": "Day 1", "duration_seconds": 1, "problems": DOCUMENT, "solutions": DOCUMENT}
    call(COACH, "POST", "/contests", plan, 201, ascii_only=True)
finally:
    server.kill()
    server.wait()
