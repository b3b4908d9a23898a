#!/usr/bin/env python3
"""Runs the largest manifest and component through the built server, on real sockets and files."""
import os

from client import MAX_FILES, Server, call, catalog, listing, longest_path, manifest_of, remaining
from client import set_verdict, sign_in, start_draft, submit

with Server() as server:
    admin, ann = sign_in()

    odd = {"é/50% off#.png": b"x" * 513, "n" * 101: b"", "a b/large.bin": os.urandom(50_000_000)}
    odd_app = submit(ann, odd)

    largest = {longest_path(number): b"%d" % (number % 4) for number in range(MAX_FILES)}
    app = submit(ann, largest)
    call(ann, "POST", "/submissions", manifest_of(largest | {"one more": b""}), 400)
    assert call(ann, "GET", f"/submissions/{app}")["missing"] == []
    assert remaining(admin, app) == largest

    whole, _ = catalog(admin, largest, "approved")
    assert call(admin, "GET", f"/components/{whole}")["files"] == listing(largest)
    assert call(admin, "GET", f"/reviews/{app}")["counts"]["cleared"] == MAX_FILES
    assert len(call(admin, "GET", f"/reviews/{app}/components/{whole}")["identical"]) == MAX_FILES
    call(admin, "POST", f"/reviews/{app}/components", {"name": "n", "version": "1", "folder": ""}, 409)
    set_verdict(admin, whole, "banned")
    assert call(admin, "GET", f"/reviews/{app}")["counts"]["banned"] == MAX_FILES
    set_verdict(admin, whole, "pending")

    # Each of these is in 5,000 folders.
    catalog(admin, {"f" * 32: b"0"}, "approved")
    _, ban = catalog(admin, {"spy.js": b"1"}, "banned")
    assert [(it["submission"]["id"], it["matching_files"]) for it in ban["apps"]] == [(app, 5_000)]

    # The largest component of empty files can be banned only once its last file has something in it.
    empty = dict.fromkeys(largest, b"")
    empty_app = submit(ann, empty)
    markers, _ = catalog(admin, empty, "approved")
    refusal = set_verdict(admin, markers, "banned", status=409)
    assert refusal["error"] == "nothing_to_ban"
    _, ban = catalog(admin, empty | {longest_path(MAX_FILES - 1): b"spy"}, "banned")
    assert ban["apps"] == []
    assert call(admin, "GET", f"/reviews/{empty_app}")["counts"]["cleared"] == MAX_FILES

    unsent = dict.fromkeys(largest, b"unsent")
    discarded = start_draft(ann, manifest_of(unsent))
    assert call(ann, "GET", f"/submissions/{discarded}")["missing"] == list(unsent)
    call(ann, "DELETE", f"/submissions/{discarded}", status=204)

    server.kill()
    server.start()
    counts = call(admin, "GET", f"/reviews/{app}")["counts"]
    assert counts == {"cleared": 5_000, "banned": 5_000, "needs_review": 10_000}, counts
    assert remaining(admin, odd_app) == odd

    server.stop(seconds=30)
