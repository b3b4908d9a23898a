#!/usr/bin/env python3
"""Reports on and accepts one-file apps beside millions of banned files, on a roomy server and a full one."""
import os
import sys
import time

sys.path.insert(0, os.path.join(os.path.dirname(__file__), "..", "test"))
from client import MAX_FILES, Server, call, catalog, decide, fill_with_drafts, remaining, set_verdict
from client import sign_in, submit


def library(number):
    return {f"lib/p{k // 20}/f{k}.js": b"%d %d" % (number, k) for k in range(MAX_FILES)}


def best_seconds(work):
    times = []
    for _ in range(5):
        began = time.monotonic()
        work()
        times.append(time.monotonic() - began)
    return min(times)


def seconds_to_triage(reviewer, app):
    return (
        best_seconds(lambda: call(reviewer, "GET", f"/reviews/{app}")),
        best_seconds(lambda: decide(reviewer, app, "accepted", ["main.js"])),
    )


with Server(STET_MEMORY="4G", DATA="full") as server:
    admin, ann = sign_in()
    app = submit(ann, {"main.js": b"start()"})
    for number in range(50):
        catalog(admin, library(number), "banned")
    fill_with_drafts(f"src/p{k // 20}/f{k}.js" for k in range(MAX_FILES))
    assert call(admin, "GET", f"/reviews/{app}")["counts"] == {"cleared": 0, "banned": 0, "needs_review": 1}
    assert remaining(admin, app) == {"main.js": b"start()"}
    decide(admin, app, "accepted", ["main.js"])
    server.restart()
    assert call(admin, "GET", f"/reviews/{app}")["counts"]["cleared"] == 1
    server.stop()

with Server(STET_MEMORY="12G", DATA="roomy"):
    admin, ann = sign_in()
    app, spying = submit(ann, {"main.js": b"start()"}), submit(ann, {"assets/logo.png": b"spy"})
    spy = {"lib/p0/f0.js": b"spy"}
    ids = [catalog(admin, library(at) | (spy if at in [0, 249] else {}), "approved")[0] for at in range(250)]
    approved = seconds_to_triage(admin, app)
    for component in ids:
        set_verdict(admin, component, "banned")
    banned = seconds_to_triage(admin, app)
    print(f"report and acceptance: {approved} s if approved, {banned} s if banned")
    assert all(slow < fast * 1.5 + 0.02 for slow, fast in zip(banned, approved))

    assert [it["component_id"] for it in call(admin, "GET", f"/reviews/{spying}")["banned"]] == ids[:1]
    assert decide(admin, spying, "accepted", ["assets/logo.png"], 409)["error"] == "has_banned_files"
