"""What the scripts share: starting the built server, and calling it."""
import hashlib
import http.client
import json
import os
import subprocess
import time
import urllib.parse

MAX_FILES = 20_000


def start():
    settings = {"ADMIN_NAME": "admin", "ADMIN_PASSWORD": "a long password"}
    server = subprocess.Popen([os.environ["PROGRAM"]], env=os.environ | settings, stdout=subprocess.PIPE)
    assert server.stdout.readline(), "the server didn't start"
    return server


def connect():
    return http.client.HTTPConnection("127.0.0.1", int(os.environ["PORT"]), timeout=120)


def call(token, method, path, body=None, status=200):
    headers = {"Authorization": f"Bearer {token}"} if token else {}
    if isinstance(body, dict):
        body, headers["Content-Type"] = json.dumps(body), "application/json"
    began = time.monotonic()
    connection = connect()
    connection.request(method, urllib.parse.quote(path), body, headers)
    reply = connection.getresponse()
    content = reply.read()
    connection.close()
    if (seconds := time.monotonic() - began) > 0.25:
        print(f"{seconds:6.2f} s  {method} {path[:70]}")
    assert reply.status == status, (reply.status, content[:300])
    return json.loads(content) if "json" in reply.getheader("Content-Type", "") else content


def listing(files):
    return {path: hashlib.sha256(contents).hexdigest() for path, contents in files.items()}


def submit(developer, files):
    manifest = {"app": "maps", "version": "1", "files": listing(files)}
    app = call(developer, "POST", "/submissions", manifest, 201)["id"]
    for contents, path in {contents: path for path, contents in files.items()}.items():
        call(developer, "PUT", f"/submissions/{app}/files/{path}", contents, 204)
    call(developer, "POST", f"/submissions/{app}/submit")
    return app


def catalog(senior, files, verdict):
    component = {"name": "sdk", "version": "1", "files": listing(files)}
    added = call(senior, "POST", "/components", component, 201)["id"]
    return added, call(senior, "PUT", f"/components/{added}/verdict", {"verdict": verdict})


def remaining(reviewer, app):
    """Downloads each file that needs review."""
    files = {}
    listed = call(reviewer, "GET", f"/reviews/{app}/remaining")["files"]
    connection = connect()
    for file in listed:
        connection.request("GET", file["url"], headers={"Authorization": f"Bearer {reviewer}"})
        reply = connection.getresponse()
        assert reply.status == 200, (reply.status, file["url"])
        files[file["path"]] = reply.read()
    connection.close()
    return files


def sign_in():
    """Returns the tokens of the admin and of a new developer."""
    admin = call(None, "POST", "/login", {"name": "admin", "password": "a long password"})
    developer = call(None, "POST", "/join", {"name": "ann", "password": "ann's password"})
    return admin["token"], developer["token"]
