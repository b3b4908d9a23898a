"""What the scripts share: starting the built server, and calling it."""
import hashlib
import http.client
import itertools
import json
import os
import subprocess
import time
import urllib.parse
from concurrent.futures import ThreadPoolExecutor

MAX_FILES = 20_000
MAX_SUBMISSIONS = 10_000
CALLERS = 16
LONGEST_REASON = "😀" * 2_000


class Server:
    """Runs the built server for the length of a `with` block, with these environment variables."""

    def __init__(self, **settings):
        self.settings = {"ADMIN_NAME": "admin", "ADMIN_PASSWORD": "a long password"} | settings

    def __enter__(self):
        self.start()
        return self

    def __exit__(self, *_):
        self.kill()

    def start(self):
        environment = os.environ | self.settings
        self.process = subprocess.Popen([os.environ["PROGRAM"]], env=environment, stdout=subprocess.PIPE)
        assert self.process.stdout.readline(), "the server didn't start"

    def stop(self, seconds=120):
        self.process.terminate()
        assert self.process.wait(seconds) == 0, "the server didn't stop cleanly"

    def kill(self):
        self.process.kill()
        self.process.wait()

    def restart(self):
        self.stop()
        self.start()


def connect():
    return http.client.HTTPConnection("127.0.0.1", int(os.environ["PORT"]), timeout=120)


def call(token, method, path, body=None, status=200, query=None):
    headers = {"Authorization": f"Bearer {token}"} if token else {}
    if isinstance(body, dict):
        body, headers["Content-Type"] = json.dumps(body), "application/json"
    began = time.monotonic()
    connection = connect()
    url = urllib.parse.quote(path) + (f"?{urllib.parse.urlencode(query)}" if query else "")
    connection.request(method, url, body, headers)
    reply = connection.getresponse()
    content = reply.read()
    connection.close()
    if (seconds := time.monotonic() - began) > 0.25:
        print(f"{seconds:6.2f} s  {method} {path[:70]}")
    assert reply.status == status, (reply.status, content[:300])
    return json.loads(content) if "json" in reply.getheader("Content-Type", "") else content


def attempt(token, method, path, body=None, key=None):
    """Returns the status and the JSON of a call that may be refused. `key` is an idempotency key."""
    headers = {"Authorization": f"Bearer {token}", "Content-Type": "application/json"}
    connection = connect()
    connection.request(method, path, body, headers | ({"Idempotency-Key": str(key)} if key else {}))
    reply = connection.getresponse()
    content = reply.read()
    connection.close()
    return reply.status, json.loads(content or "null")


def until_refused(send, callers=3):
    """Calls `send` with 0, 1, 2 and so on, until each caller is refused. Returns their last statuses."""
    numbers = itertools.count()

    def keep_sending(_):
        while (status := send(next(numbers))[0]) < 300:
            pass
        return status

    with ThreadPoolExecutor(callers) as pool:
        return set(pool.map(keep_sending, range(callers)))


def fill_with_drafts(paths):
    """Has developers start drafts of empty files at these paths, until the server is full."""
    manifest = json.dumps({"app": "filler", "version": "1", "files": listing(dict.fromkeys(paths, b""))})
    developers = [join(f"filler{number}") for number in range(25)]
    refusals = until_refused(lambda at: attempt(developers[at % 25], "POST", "/submissions", manifest))
    assert refusals <= {503, 507}, refusals


def longest_path(number):
    """Has 1,024 bytes and 32 parts, and shares no folder with another.
    Escaping it, in a URL or in Python's JSON, nearly triples it."""
    return "/".join([f"{number:031}"] + ["d" + "é" * 15] * 30 + ["f" * 32])


def listing(files):
    return {path: hashlib.sha256(contents).hexdigest() for path, contents in files.items()}


def submit(developer, files):
    manifest = {"app": "maps", "version": "1", "files": listing(files)}
    app = call(developer, "POST", "/submissions", manifest, 201)["id"]
    for contents, path in {contents: path for path, contents in files.items()}.items():
        call(developer, "PUT", f"/submissions/{app}/files/{path}", contents, 204)
    call(developer, "POST", f"/submissions/{app}/submit")
    return app


def post_all(token, requests):
    """Sends each path and body, over connections that stay open, and returns the replies' ids."""

    def post_share(caller):
        headers = {"Authorization": f"Bearer {token}", "Content-Type": "application/json"}
        connection, ids = connect(), []
        for path, body in requests[caller::CALLERS]:
            connection.request("POST", path, body, headers)
            ids.append(json.load(connection.getresponse())["id"])
        connection.close()
        return ids

    with ThreadPoolExecutor(CALLERS) as pool:
        return sum(pool.map(post_share, range(CALLERS)), [])


def start_drafts(developer, count, label, contents):
    """Starts drafts of one file, which is named `a`, and returns their ids."""
    manifest = json.dumps({"app": label, "version": label, "files": listing({"a": contents})})
    return post_all(developer, [("/submissions", manifest)] * count)


def submit_many(developer, count, label, contents):
    drafts = start_drafts(developer, count, label, contents)
    call(developer, "PUT", f"/submissions/{drafts[0]}/files/a", contents, 204)
    return post_all(developer, [(f"/submissions/{draft}/submit", None) for draft in drafts])


def pages_from(reviewer, component, page):
    """Yields this page of a component's apps, and then each that follows it."""
    yield page
    while page["next"] is not None:
        page = call(reviewer, "GET", f"/components/{component}/apps", query={"from": page["next"]})
        yield page


def catalog(senior, files, verdict):
    component = {"name": "sdk", "version": "1", "files": listing(files)}
    added = call(senior, "POST", "/components", component, 201)["id"]
    return added, call(senior, "PUT", f"/components/{added}/verdict", {"verdict": verdict})


def ban_with_longest_reason(senior, component):
    return call(senior, "PUT", f"/components/{component}/verdict", {"verdict": "banned", "reason": LONGEST_REASON})


def decide(reviewer, app, decision, reviewed=(), status=200):
    body = {"status": decision, "reviewed": reviewed}
    return call(reviewer, "PUT", f"/reviews/{app}/decision", body, status)


def remaining(reviewer, app):
    """Downloads each file that needs review."""
    files = {}
    listed = call(reviewer, "GET", f"/reviews/{app}/remaining")["files"]
    connection = connect()
    for file in listed:
        connection.request("GET", file["url"], headers={"Authorization": f"Bearer {reviewer}"})
        reply = connection.getresponse()
        assert reply.status == 200, (reply.status, file["url"])
        files[file["path"]] = reply.read()
    connection.close()
    return files


def join(name):
    """Returns a new developer's token."""
    return call(None, "POST", "/join", {"name": name, "password": f"{name}'s password"})["token"]


def log_in_as_admin():
    return call(None, "POST", "/login", {"name": "admin", "password": "a long password"})["token"]


def sign_in():
    """Returns the tokens of the admin and of a new developer."""
    return log_in_as_admin(), join("ann")
