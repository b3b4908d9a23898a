"""What the scripts share: starting the built server, and calling it.

A script runs in an empty folder, with the built server's path in PROGRAM and a free port in PORT.
`files` maps each path to its contents.
"""
import hashlib
import http.client
import itertools
import json
import os
import subprocess
import time
import urllib.parse
from concurrent.futures import ThreadPoolExecutor

MAX_FILES = 20_000
MAX_SUBMISSIONS = 10_000
CALLERS = 16
LONGEST_REASON = "😀" * 2_000


class Server:
    """Runs the built server for the length of a `with` block, with these environment variables."""

    def __init__(self, **settings):
        self.settings = {"ADMIN_NAME": "admin", "ADMIN_PASSWORD": "a long password"} | settings

    def __enter__(self):
        self.start()
        return self

    def __exit__(self, *_):
        self.kill()

    def start(self):
        environment = os.environ | self.settings
        self.process = subprocess.Popen([os.environ["PROGRAM"]], env=environment, stdout=subprocess.PIPE)
        assert self.process.stdout.readline(), "the server didn't start"

    def stop(self, seconds=120):
        self.process.terminate()
        assert self.process.wait(seconds) == 0, "the server didn't stop cleanly"

    def kill(self):
        self.process.kill()
        self.process.wait()

    def restart(self):
        self.stop()
        self.start()


# Requests


def connect():
    return http.client.HTTPConnection("127.0.0.1", int(os.environ["PORT"]), timeout=120)


def send(connection, token, method, url, body=None, key=None):
    """Returns the reply, unread. A body is a file's bytes, or JSON as a dict or already encoded.
    `key` is an idempotency key."""
    headers = {"Authorization": f"Bearer {token}"} if token else {}
    if isinstance(body, dict):
        body = json.dumps(body)
    if isinstance(body, str):
        headers["Content-Type"] = "application/json"
    if key:
        headers["Idempotency-Key"] = str(key)
    connection.request(method, url, body, headers)
    return connection.getresponse()


def attempt(token, method, path, body=None, query=None, key=None):
    """Returns the status and the body of a call that may be refused."""
    url = urllib.parse.quote(path) + (f"?{urllib.parse.urlencode(query)}" if query else "")
    connection = connect()
    reply = send(connection, token, method, url, body, key)
    content = reply.read()
    connection.close()
    return reply.status, json.loads(content) if "json" in reply.getheader("Content-Type", "") else content


def call(token, method, path, body=None, status=200, query=None):
    """Returns the body of a call that has to get this status, and prints its time if it's slow."""
    began = time.monotonic()
    received, content = attempt(token, method, path, body, query)
    if (seconds := time.monotonic() - began) > 0.25:
        print(f"{seconds:6.2f} s  {method} {path[:70]}")
    assert received == status, (received, str(content)[:300])
    return content


def post_all(token, requests):
    """Sends each path and body, over connections that stay open, and returns the replies' ids."""

    def post_share(caller):
        connection, share = connect(), requests[caller::CALLERS]
        ids = [json.load(send(connection, token, "POST", path, body))["id"] for path, body in share]
        connection.close()
        return ids

    with ThreadPoolExecutor(CALLERS) as pool:
        return sum(pool.map(post_share, range(CALLERS)), [])


def until_refused(add, callers=3):
    """Calls `add` with 0, 1, 2 and so on, until each caller is refused. Returns their last statuses."""
    numbers = itertools.count()

    def keep_adding(_):
        while (status := add(next(numbers))[0]) < 300:
            pass
        return status

    with ThreadPoolExecutor(callers) as pool:
        return set(pool.map(keep_adding, range(callers)))


# What's sent


def longest_path(number):
    """Has 1,024 bytes and 32 parts, and shares no folder with another.
    Escaping it, in a URL or in Python's JSON, nearly triples it."""
    return "/".join([f"{number:031}"] + ["d" + "é" * 15] * 30 + ["f" * 32])


def listing(files):
    return {path: hashlib.sha256(contents).hexdigest() for path, contents in files.items()}


def manifest_of(files, app="maps", version="1"):
    return json.dumps({"app": app, "version": version, "files": listing(files)})


def component_of(files):
    return json.dumps({"name": "sdk", "version": "1", "files": listing(files)})


# Accounts


def join(name):
    """Returns a new developer's token."""
    return call(None, "POST", "/join", {"name": name, "password": f"{name}'s password"})["token"]


def log_in_as_admin():
    return call(None, "POST", "/login", {"name": "admin", "password": "a long password"})["token"]


def sign_in():
    """Returns the tokens of the admin and of a new developer."""
    return log_in_as_admin(), join("ann")


# Developers


def start_draft(developer, manifest):
    return call(developer, "POST", "/submissions", manifest, 201)["id"]


def upload(developer, draft, path, contents):
    call(developer, "PUT", f"/submissions/{draft}/files/{path}", contents, 204)


def submit(developer, files):
    app = start_draft(developer, manifest_of(files))
    for contents, path in {contents: path for path, contents in files.items()}.items():
        upload(developer, app, path, contents)
    call(developer, "POST", f"/submissions/{app}/submit")
    return app


def start_drafts(developer, count, label, contents):
    """Starts drafts of one file, which is named `a`, and returns their ids."""
    return post_all(developer, [("/submissions", manifest_of({"a": contents}, label, label))] * count)


def submit_many(developer, count, label, contents):
    drafts = start_drafts(developer, count, label, contents)
    upload(developer, drafts[0], "a", contents)
    return post_all(developer, [(f"/submissions/{draft}/submit", None) for draft in drafts])


def draft_until_refused(developers, paths, callers=3):
    """Has the developers take turns to start drafts of empty files. Returns the refusals' statuses."""
    manifest = manifest_of(dict.fromkeys(paths, b""))
    return until_refused(
        lambda turn: attempt(developers[turn % len(developers)], "POST", "/submissions", manifest), callers
    )


def fill_with_drafts(paths):
    """Has new developers start drafts with these paths, until the server is full."""
    refusals = draft_until_refused([join(f"filler{number}") for number in range(25)], paths)
    assert refusals <= {503, 507}, refusals


# Reviewers


def set_verdict(senior, component, verdict, reason="", status=200):
    return call(senior, "PUT", f"/components/{component}/verdict", {"verdict": verdict, "reason": reason}, status)


def catalog(senior, files, verdict):
    """Returns the new component's id, and the reply to its verdict."""
    added = call(senior, "POST", "/components", component_of(files), 201)["id"]
    return added, set_verdict(senior, added, verdict)


def app_ids_in(page):
    return [it["submission"]["id"] for it in page["apps"]]


def pages_from(reviewer, component, page):
    """Yields this page of a component's apps, and then each that follows it."""
    yield page
    while page["next"] is not None:
        page = call(reviewer, "GET", f"/components/{component}/apps", query={"from": page["next"]})
        yield page


def decide(reviewer, app, decision, reviewed=(), status=200):
    body = {"status": decision, "reviewed": reviewed}
    return call(reviewer, "PUT", f"/reviews/{app}/decision", body, status)


def remaining(reviewer, app):
    """Downloads each file that needs review."""
    files = {}
    listed = call(reviewer, "GET", f"/reviews/{app}/remaining")["files"]
    connection = connect()
    for file in listed:
        reply = send(connection, reviewer, "GET", file["url"])
        assert reply.status == 200, (reply.status, file["url"])
        files[file["path"]] = reply.read()
    connection.close()
    return files
