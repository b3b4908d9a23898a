#!/usr/bin/env python3
"""Fills the server's memory, and bans a component whose first page is the longest possible.
Run it in an empty folder, with the built server's path in PROGRAM and a free port in PORT."""
import itertools
import json
import os
import sys

sys.path.insert(0, os.path.join(os.path.dirname(__file__), "..", "test"))
from client import MAX_SUBMISSIONS, Server, call, catalog, connect, join, listing, sign_in, submit_many


def fill_memory():
    developers = itertools.cycle([join(f"filler{number}") for number in range(4)])
    deep = "/".join(["d" * 250] * 4)
    for file_count in [200, 20, 1]:
        files = listing({f"{deep}/{at}": b"" for at in range(file_count)})
        manifest, status = json.dumps({"app": "maps", "version": "1", "files": files}), 201
        while status == 201:
            headers = {"Authorization": f"Bearer {next(developers)}", "Content-Type": "application/json"}
            connection = connect()
            connection.request("POST", "/submissions", manifest, headers)
            status = connection.getresponse().status
            connection.close()
    assert status == 507, status


with Server(STET_MEMORY="4G"):  # what README.md asks for
    admin, ann = sign_in()
    spy, _ = catalog(admin, {"spy.js": b"spy"}, "pending")
    apps = sorted(submit_many(ann, MAX_SUBMISSIONS, "\x01" * 200, b"spy"))
    fill_memory()

    ban = call(admin, "PUT", f"/components/{spy}/verdict", {"verdict": "banned"})
    assert [it["submission"]["id"] for it in ban["apps"]] == apps
    assert call(admin, "GET", f"/components/{spy}/apps")["apps"] == ban["apps"]
    assert call(admin, "GET", f"/reviews/{apps[0]}")["counts"]["banned"] == 1
