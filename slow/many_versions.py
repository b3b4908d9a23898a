#!/usr/bin/env python3
"""Fills a developer's quota with accepted versions of the largest app, which share no contents."""
import os
import sys

sys.path.insert(0, os.path.join(os.path.dirname(__file__), "..", "test"))
from client import MAX_FILES, Server, call, decide, longest_path, sign_in, submit

with Server():
    admin, ann = sign_in()
    paths, apps = [longest_path(number) for number in range(MAX_FILES)], []
    for version in range(49):
        apps.append(submit(ann, dict.fromkeys(paths, b"%d" % version)))
        decide(admin, apps[-1], "accepted", paths)

    mixed = submit(ann, {path: b"%d" % (at % 49) for at, path in enumerate(paths)})
    signed = call(admin, "GET", f"/reviews/{mixed}")["signed"]
    assert signed == [{"path": path, "submission_id": apps[at % 49]} for at, path in enumerate(paths)]
    decide(admin, mixed, "accepted")
