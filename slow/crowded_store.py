#!/usr/bin/env python3
"""Has one developer fill the store with small submissions, and then bans a component.
Run it in an empty folder, with the built server's path in PROGRAM and a free port in PORT."""
import json
import os
import sys
from concurrent.futures import ThreadPoolExecutor

sys.path.insert(0, os.path.join(os.path.dirname(__file__), "..", "test"))
from client import call, catalog, connect, listing, sign_in, start, submit

CALLERS = 16


def post_all(token, requests):
    """Sends each path and body, over connections that stay open, and returns the replies' ids."""

    def post_share(caller):
        headers = {"Authorization": f"Bearer {token}", "Content-Type": "application/json"}
        connection, ids = connect(), []
        for path, body in requests[caller::CALLERS]:
            connection.request("POST", path, body, headers)
            ids.append(json.load(connection.getresponse())["id"])
        connection.close()
        return ids

    with ThreadPoolExecutor(CALLERS) as pool:
        return sum(pool.map(post_share, range(CALLERS)), [])


def start_drafts(developer, count, label):
    manifest = json.dumps({"app": label, "version": label, "files": listing({"a": b"spy"})})
    return post_all(developer, [("/submissions", manifest)] * count)


def check_ban(senior, component, apps):
    ban = call(senior, "PUT", f"/components/{component}/verdict", {"verdict": "banned"})
    assert [it["submission"]["id"] for it in ban["apps"]] == sorted(apps)
    assert call(senior, "GET", f"/components/{component}/apps")["apps"] == ban["apps"]


server = start()
try:
    admin, ann = sign_in()
    spy, _ = catalog(admin, {"spy.js": b"spy"}, "pending")
    app = submit(ann, {"logo.png": b"spy"})

    # This label takes the most memory.
    start_drafts(ann, 160_000, "😀" * 200)
    check_ban(admin, spy, [app])

    # This one makes the longest reply, since JSON escapes it.
    drafts = start_drafts(ann, 100_000, "\x01" * 200)
    post_all(ann, [(f"/submissions/{draft}/submit", None) for draft in drafts])
    check_ban(admin, spy, [app] + drafts)
finally:
    server.kill()
