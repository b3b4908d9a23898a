#!/usr/bin/env python3
"""Has developers fill 4 GB, and then bans, rejects and catalogs after each of two restarts."""
import os
import sys

sys.path.insert(0, os.path.join(os.path.dirname(__file__), "..", "test"))
from client import LONGEST_REASON, MAX_FILES, Server, app_ids_in, call, catalog, decide, fill_with_drafts
from client import set_verdict, sign_in, submit

with Server(STET_MEMORY="4G") as server:
    admin, ann = sign_in()
    app = submit(ann, {"spy.js": b"spy"})
    spy, _ = catalog(admin, {"spy.js": b"spy"}, "pending")
    fill_with_drafts(f"node_modules/package{k // 20}/{'lib/' * 20}file{k}.js" for k in range(MAX_FILES))

    server.restart()
    assert app_ids_in(set_verdict(admin, spy, "banned", LONGEST_REASON)) == [app]
    assert call(admin, "GET", f"/reviews/{app}")["counts"]["banned"] == 1
    decide(admin, app, "rejected")
    catalog(admin, {"track.js": b"track"}, "banned")

    server.restart()
    assert [it["verdict"] for it in call(admin, "GET", "/components")["items"]] == ["banned"] * 2
    catalog(admin, {"mine.js": b"mine"}, "banned")
