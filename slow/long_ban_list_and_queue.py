#!/usr/bin/env python3
"""Has many developers fill the store with small submissions, and reads the queue and a ban's list."""
import multiprocessing
import os
import sys

sys.path.insert(0, os.path.join(os.path.dirname(__file__), "..", "test"))
from client import MAX_SUBMISSIONS, Server, app_ids_in, call, catalog, decide, join, pages_from, post_all
from client import sign_in, start_drafts, submit, submit_many

PAGE = 10_000


def submit_as(name):
    developer = join(name)
    # This label makes the longest reply, since JSON escapes it.
    return developer, submit_many(developer, MAX_SUBMISSIONS, "\x01" * 200, b"track")


def draft_as(name):
    # This one takes the most memory.
    start_drafts(join(name), MAX_SUBMISSIONS, "😀" * 200, b"spy")


def for_developers(count, work):
    """Uses several processes, since one Python is much slower than the server."""
    with multiprocessing.get_context("fork").Pool(4) as pool:
        return pool.map(work, [f"{work.__name__}{number}" for number in range(count)], 1)


def check_ban(senior, contents, apps):
    component, ban = catalog(senior, {"sdk.js": contents}, "banned")
    assert ban.pop("component")["verdict"] == "banned"
    assert call(senior, "GET", f"/components/{component}/apps") == ban
    pages = []
    for page in pages_from(senior, component, ban):
        assert page["total"] == len(apps)
        pages.append(app_ids_in(page))
    assert pages == [apps[at : at + PAGE] for at in range(0, len(apps), PAGE)]


with Server():
    admin, ann = sign_in()
    submitted = dict(for_developers(35, submit_as))
    apps = sorted(sum(submitted.values(), []))
    check_ban(admin, b"track", apps)

    # This page passes over all the other apps.
    decide(admin, apps[0], "rejected")
    page = call(admin, "GET", "/reviews", query={"status": "rejected"})
    assert [it["id"] for it in page["items"]] == apps[:1] and page["next"] is None

    # So does the plain queue, once they're withdrawn.
    for developer, own in submitted.items():
        post_all(developer, [(f"/submissions/{it}/withdraw", None) for it in own if it != apps[0]])
    assert call(admin, "GET", "/reviews") == page

    app = submit(ann, {"logo.png": b"spy"})
    for_developers(16, draft_as)
    check_ban(admin, b"spy", [app])
