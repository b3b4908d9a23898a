#!/usr/bin/env python3
"""Has developers and then a senior fill 4 GB, and bans components before and after a restart."""
import os
import sys

sys.path.insert(0, os.path.join(os.path.dirname(__file__), "..", "test"))
from client import LONGEST_REASON, MAX_FILES, Server, attempt, catalog, component_of, fill_with_drafts
from client import set_verdict, sign_in, until_refused

PATHS = [f"{'/'.join(['d' * 250] * 4)}/{k}" for k in range(MAX_FILES)]


def add_large_component(number):
    files = dict.fromkeys(PATHS[:5_000], b"%d" % number)
    return attempt(admin, "POST", "/components", component_of(files))


with Server(STET_MEMORY="4G") as server:
    admin, _ = sign_in()
    spies = [catalog(admin, {"spy.js": b"spy%d" % number}, "approved")[0] for number in range(20)]
    fill_with_drafts(PATHS)
    assert until_refused(add_large_component, callers=1) <= {503, 507}
    for spy in spies[:10]:
        set_verdict(admin, spy, "banned", LONGEST_REASON)

    server.restart()
    for spy in spies[10:]:
        set_verdict(admin, spy, "banned", LONGEST_REASON)
