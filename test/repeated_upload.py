#!/usr/bin/env python3
"""Downloads files while their developer uploads them again, on real sockets and files."""
import os
from concurrent.futures import ThreadPoolExecutor

from client import Server, call, connect, listing, sign_in, submit

with Server():
    admin, ann = sign_in()
    files = {"small": b"start()", "large": os.urandom(50_000_000)}
    app = submit(ann, files)
    manifest = {"app": "maps", "version": "2", "files": listing(files)}
    draft = call(ann, "POST", "/submissions", manifest, 201)["id"]

    def upload(path, times):
        for _ in range(times):
            call(ann, "PUT", f"/submissions/{draft}/files/{path}", files[path], 204)

    def download_until(uploads):
        while not uploads.done():
            assert call(admin, "GET", f"/reviews/{app}/files/small") == files["small"]

    slow = connect()
    slow.request("GET", f"/reviews/{app}/files/large", headers={"Authorization": f"Bearer {admin}"})
    reply = slow.getresponse()
    first_part = reply.read(1_000)
    upload("large", 1)

    with ThreadPoolExecutor(7) as pool:
        uploads = pool.submit(upload, "small", 300)
        for task in [uploads] + [pool.submit(download_until, uploads) for _ in range(6)]:
            task.result()

    assert first_part + reply.read() == files["large"]
