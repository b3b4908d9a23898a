#!/usr/bin/env python3
"""Fills a small server's memory, and bans a component whose first page is the longest possible.
Run it in an empty folder, with the built server's path in PROGRAM and a free port in PORT."""
import json
import os
import sys

sys.path.insert(0, os.path.join(os.path.dirname(__file__), "..", "test"))
from client import MAX_SUBMISSIONS, call, catalog, connect, join, listing, sign_in, start, submit_many


def fill_memory(developer):
    headers = {"Authorization": f"Bearer {developer}", "Content-Type": "application/json"}
    deep = "/".join(["d" * 250] * 4)
    for file_count in [200, 20, 1]:
        files = listing({f"{deep}/{at}": b"" for at in range(file_count)})
        manifest, status = json.dumps({"app": "maps", "version": "1", "files": files}), 201
        while status == 201:
            connection = connect()
            connection.request("POST", "/submissions", manifest, headers)
            status = connection.getresponse().status
            connection.close()
    assert status == 507, status


os.environ["STET_MEMORY"] = "512M"
server = start()
try:
    admin, ann = sign_in()
    spy, _ = catalog(admin, {"spy.js": b"spy"}, "pending")
    apps = sorted(submit_many(ann, MAX_SUBMISSIONS, "\x01" * 200, b"spy"))
    fill_memory(join("bo"))

    pages = [call(admin, "PUT", f"/components/{spy}/verdict", {"verdict": "banned"})]
    while (cursor := pages[-1]["next"]) is not None:
        pages.append(call(admin, "GET", f"/components/{spy}/apps", query={"from": cursor, "limit": 100}))
    assert [it["submission"]["id"] for page in pages for it in page["apps"]] == apps
    assert all(page["total"] == len(apps) for page in pages)
    assert call(admin, "GET", f"/reviews/{apps[0]}")["counts"]["banned"] == 1
finally:
    server.kill()
