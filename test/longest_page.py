#!/usr/bin/env python3
"""Bans a component that one more app has than fits on a page, with the longest names."""
from client import Server, app_ids_in, call, catalog, join, pages_from, sign_in, submit, submit_many

with Server():
    admin, ann = sign_in()
    apps = sorted(submit_many(ann, 10_000, "\x01" * 200, b"spy"))
    last = submit(join("bo"), {"logo.png": b"spy"})

    spy, ban = catalog(admin, {"spy.js": b"spy"}, "banned")
    for first in [ban, call(admin, "GET", f"/components/{spy}/apps")]:
        pages = list(pages_from(admin, spy, first))
        assert [app_ids_in(page) for page in pages] == [apps, [last]]
        assert [page["total"] for page in pages] == [10_001, 10_001]
