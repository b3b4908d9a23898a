#!/usr/bin/env python3
"""Fills one developer's quota and a large catalog, and moves the largest file in and out."""
import hashlib
import os
import sys

sys.path.insert(0, os.path.join(os.path.dirname(__file__), "..", "test"))
from client import MAX_FILES, Server, app_ids_in, call, catalog, manifest_of, remaining, set_verdict
from client import sign_in, start_draft, submit, upload


def library(number):
    """Has 200 files, of which 21 are the same in every library."""
    own = {f"src/part{at % 20}/file{at}.py": b"%d %d" % (number, at) for at in range(179)}
    return own | {f"src/part{at}/__init__.py": b"" for at in range(20)} | {"LICENSE": b"stock"}


with Server() as server:
    admin, ann = sign_in()
    ids = [catalog(admin, library(number), "approved")[0] for number in range(2_000)]

    files = {f"vendor/v{n}/{path}": it for n in range(100) for path, it in library(n).items()}
    files["vendor/v0/LICENSE"] = b"changed"
    assert len(files) == MAX_FILES
    apps = [submit(ann, files)]
    report = call(admin, "GET", f"/reviews/{apps[0]}")
    assert report["counts"] == {"cleared": 19_800, "banned": 0, "needs_review": 200}
    assert len(report["components"]) == 100
    assert len(remaining(admin, apps[0])) == 200

    largest_file = bytes(2 << 30)
    app = submit(ann, {"large.bin": largest_file})
    downloaded = remaining(admin, app)["large.bin"]
    assert hashlib.sha256(downloaded).digest() == hashlib.sha256(largest_file).digest()

    manifest = manifest_of(files)
    for _ in range(48):
        apps.append(start_draft(ann, manifest))
        call(ann, "POST", f"/submissions/{apps[-1]}/submit")
    call(ann, "POST", "/submissions", manifest, 409)

    # Nothing else lists this file, so discarding it looks through all of those.
    draft = start_draft(ann, manifest_of({"a": b"new"}))
    upload(ann, draft, "a", b"new")
    call(ann, "DELETE", f"/submissions/{draft}", status=204)

    ban = set_verdict(admin, ids[1], "banned")
    assert app_ids_in(ban) == apps

    with open(f"/proc/{server.process.pid}/status") as status:
        print(*(line for line in status if line.startswith(("VmHWM", "VmRSS"))), sep="")
