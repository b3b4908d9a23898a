#!/usr/bin/env python3
"""Checks that this machine's other users can't read what the server saves."""
import os
import stat
from pathlib import Path

from client import Server, sign_in, submit

os.umask(0o022)
with Server() as server:
    _, ann = sign_in()
    submit(ann, {"main.js": b"a trade secret"})
    server.stop(seconds=30)

    saved = [Path("data"), *Path("data").rglob("*")]
    assert any(path.is_file() and b"a trade secret" in path.read_bytes() for path in saved)
    for path in saved:
        mode = stat.S_IMODE(path.stat().st_mode)
        assert mode == (0o700 if path.is_dir() else 0o600), (path, oct(mode))
