#!/usr/bin/env python3
"""Opens data from the version that stored the seats inside each contest.

The archive has its data folder, and what it showed staff. Contest 1 is released, after a move and a
late approval. In contest 2, Zofia and then Jan were seated, and both have waited as long for a spare.
"""
import json
import tarfile
from pathlib import Path

from built_server import COACH, ENV, call, check_in, running_server

with tarfile.open(Path(__file__).resolve().parent / "old_data.tar.gz") as archive:
    archive.extractall("old")

ENV["DATA"] = "old/data"
shown = json.loads(Path("old/shown.json").read_text())
for is_upgraded in [False, True]:
    with running_server():
        for path, reply in shown.items():
            assert call(COACH, "GET", path) == reply, path

        if is_upgraded:
            spare = call(COACH, "POST", "/workstations", {"name": "pc-5"}, 201)["token"]
            assert check_in(spare)["contestant"]["id"] == "zofia"
