#!/usr/bin/env python3
"""Downloads files while their developer uploads them again, on real sockets and files."""
import os
from concurrent.futures import ThreadPoolExecutor

from client import Server, call, connect, manifest_of, send, sign_in, start_draft, submit, upload

with Server():
    admin, ann = sign_in()
    files = {"small": b"start()", "large": os.urandom(50_000_000)}
    app = submit(ann, files)
    draft = start_draft(ann, manifest_of(files))

    def upload_again(path, times):
        for _ in range(times):
            upload(ann, draft, path, files[path])

    def download_until(uploads):
        while not uploads.done():
            assert call(admin, "GET", f"/reviews/{app}/files/small") == files["small"]

    slow = connect()
    reply = send(slow, admin, "GET", f"/reviews/{app}/files/large")
    first_part = reply.read(1_000)
    upload_again("large", 1)

    with ThreadPoolExecutor(7) as pool:
        uploads = pool.submit(upload_again, "small", 300)
        for task in [uploads] + [pool.submit(download_until, uploads) for _ in range(6)]:
            task.result()

    assert first_part + reply.read() == files["large"]
