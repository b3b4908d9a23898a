#!/usr/bin/env python3
"""Accepts the largest app with every file signed, and carries that over to its next version.
Then withdraws the first, and tries to accept it again."""
from client import MAX_FILES, Server, call, decide, longest_path, remaining, sign_in, submit

with Server() as server:
    admin, ann = sign_in()
    files = {longest_path(number): b"%d" % (number % 4) for number in range(MAX_FILES)}
    *others, last = files
    first = submit(ann, files)
    assert decide(admin, first, "accepted", others, 409)["field"] == f"files.{last}"
    decide(admin, first, "accepted", list(files))

    server.kill()
    server.start()
    assert call(admin, "GET", f"/reviews/{first}")["status"] == "accepted"

    second = submit(ann, files | {last: b"changed"})
    report = call(admin, "GET", f"/reviews/{second}")
    assert report["counts"] == {"cleared": 19_999, "banned": 0, "needs_review": 1}
    assert report["signed"] == [{"path": path, "submission_id": first} for path in others]
    assert remaining(admin, second) == {last: b"changed"}
    decide(admin, second, "accepted", [last])

    decide(admin, first, "rejected")
    assert call(admin, "GET", f"/reviews/{second}")["needs_review"] == others

    decide(admin, first, "waiting")
    assert call(ann, "POST", f"/submissions/{first}/withdraw")["status"] == "withdrawn"
    assert decide(admin, first, "accepted", list(files), 409)["error"] == "withdrawn"
