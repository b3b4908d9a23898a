#!/usr/bin/env python3
"""Fills the server's memory, and bans a component whose first page is the longest possible."""
import os
import sys

sys.path.insert(0, os.path.join(os.path.dirname(__file__), "..", "test"))
from client import MAX_SUBMISSIONS, Server, app_ids_in, call, catalog, draft_until_refused, join
from client import set_verdict, sign_in, submit_many


def fill_memory():
    developers = [join(f"filler{number}") for number in range(4)]
    deep = "/".join(["d" * 250] * 4)
    for file_count in [200, 20, 1]:
        refusals = draft_until_refused(developers, [f"{deep}/{at}" for at in range(file_count)], callers=1)
    assert refusals == {507}, refusals


with Server(STET_MEMORY="4G"):  # what README.md asks for
    admin, ann = sign_in()
    spy, _ = catalog(admin, {"spy.js": b"spy"}, "pending")
    apps = sorted(submit_many(ann, MAX_SUBMISSIONS, "\x01" * 200, b"spy"))
    fill_memory()

    ban = set_verdict(admin, spy, "banned")
    assert app_ids_in(ban) == apps
    assert call(admin, "GET", f"/components/{spy}/apps")["apps"] == ban["apps"]
    assert call(admin, "GET", f"/reviews/{apps[0]}")["counts"]["banned"] == 1
