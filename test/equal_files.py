#!/usr/bin/env python3
"""Reports on the largest app of equal files, when the catalog has many with those contents too."""
from client import MAX_FILES, Server, call, catalog, decide, sign_in, submit


def sdk(version):
    """Has 2,000 empty markers, as a large Python library does."""
    markers = {f"service{at // 40}/v{at % 40}/models/__init__.py": b"" for at in range(2_000)}
    return markers | {"version.py": b"%d" % version}


with Server():
    admin, ann = sign_in()
    ids = [catalog(admin, sdk(version), "approved")[0] for version in range(500)]

    copy = {f"sdk/{path}": contents for path, contents in sdk(3).items()}
    deep = "/".join(["d" * 240] * 4)
    own = {f"{deep}/{at}/models/__init__.py": b"" for at in range(MAX_FILES - len(copy))}
    app = submit(ann, copy | own)
    report = call(admin, "GET", f"/reviews/{app}")
    assert report["needs_review"] == list(own)
    assert [(it["component_id"], it["folder"]) for it in report["components"]] == [(ids[3], "sdk/")]
    decide(admin, app, "accepted", list(own))
