#!/usr/bin/env python3
"""Takes a developer up to the cap on submissions, one manifest at a time."""
from client import MAX_SUBMISSIONS, Server, call, join, manifest_of, sign_in, start_draft, start_drafts
from client import submit

with Server():
    _, ann = sign_in()
    submit(ann, {"a": b"1"})
    start_drafts(ann, MAX_SUBMISSIONS - 1, "maps", b"1")

    manifest = manifest_of({"a": b"1"})
    assert call(ann, "POST", "/submissions", manifest, 409)["error"] == "too_many_submissions"
    start_draft(join("bo"), manifest)
