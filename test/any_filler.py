#!/usr/bin/env python3
"""Fills a small server's memory by every route that adds data, and bans before and after a restart."""
import uuid

from client import LONGEST_REASON, Server, attempt, catalog, component_of, decide, log_in_as_admin
from client import manifest_of, set_verdict, sign_in, start_draft, submit, until_refused

# Short paths, one more than a power of two, leave the most room to spare in a list that's grown.
FILES = {f"{number:x}": b"" for number in range(1_025)}
LONGEST_LABEL = "😀" * 200


class Scene:
    """Each `add_` method takes some memory, and returns the status and the body of its last reply."""

    def __init__(self):
        self.admin, self.ann = sign_in()
        self.rejected, self.withdrawn, self.apps = submit(self.ann, FILES), submit(self.ann, FILES), []
        self.sdk, _ = catalog(self.admin, FILES, "pending")
        self.spies = [catalog(self.admin, {"spy.js": b"%d" % at}, "approved")[0] for at in range(20)]

        # This takes as large a share of the memory as the largest manifest does of 4 GB.
        uploads = {f"{number}": b"%d" % number for number in range(5_000)}
        self.draft = start_draft(self.ann, manifest_of(uploads, LONGEST_LABEL, LONGEST_LABEL))
        self.manifest = manifest_of(FILES, LONGEST_LABEL, LONGEST_LABEL)

    def add_app(self, _):
        status, reply = attempt(self.ann, "POST", "/submissions", self.manifest)
        if status == 201:
            app = reply["id"]
            status, reply = attempt(self.ann, "POST", f"/submissions/{app}/submit")
            self.apps += [app] if status == 200 else []
        return status, reply

    def add_acceptance(self, _):
        body = {"status": "accepted", "reviewed": list(FILES)}
        return attempt(self.admin, "PUT", f"/reviews/{self.apps.pop()}/decision", body)

    def add_accepted_app(self, number):
        status, reply = self.add_app(number)
        return self.add_acceptance(number) if status == 200 else (status, reply)

    def add_upload(self, number):
        return attempt(self.ann, "PUT", f"/submissions/{self.draft}/files/{number}", b"%d" % number)

    def add_member(self, number):
        return attempt(None, "POST", "/join", {"name": f"m{number}", "password": "a long password"})

    def add_component(self, number):
        component = component_of(dict.fromkeys(FILES, b"%d" % number))
        return attempt(self.admin, "POST", "/components", component)

    # These three repeat one change, and its reply is kept under each new idempotency key.
    def add_withdrawal(self, _):
        return attempt(self.ann, "POST", f"/submissions/{self.withdrawn}/withdraw", key=uuid.uuid4())

    def add_rejection(self, _):
        body = {"status": "rejected", "reason": LONGEST_REASON}
        return attempt(self.admin, "PUT", f"/reviews/{self.rejected}/decision", body, key=uuid.uuid4())

    def add_approval(self, _):
        body = {"verdict": "approved", "reason": LONGEST_REASON}
        return attempt(self.admin, "PUT", f"/components/{self.sdk}/verdict", body, key=uuid.uuid4())

    def fill(self, *fillers):
        for add in fillers:
            assert until_refused(add) <= {503, 507}, add.__name__

    def check_triage(self, name):
        decide(self.admin, self.rejected, "rejected")
        catalog(self.admin, {name: b"new"}, "banned")

    def check_bans(self):
        senior = log_in_as_admin()
        for _ in range(10):
            set_verdict(senior, self.spies.pop(), "banned", LONGEST_REASON)


for mostly in ["manifests", "signatures", "components"]:
    with Server(STET_MEMORY="128M", DATA=mostly) as server:
        scene = Scene()
        if mostly == "manifests":
            scene.fill(scene.add_app, scene.add_withdrawal, scene.add_upload, scene.add_member)
            scene.check_triage("before.js")
            server.restart()
            scene.check_triage("after.js")
            scene.fill(scene.add_acceptance)
        elif mostly == "signatures":
            scene.fill(scene.add_accepted_app)

        scene.fill(scene.add_component, scene.add_rejection, scene.add_approval)
        scene.check_bans()
        server.restart()
        scene.check_bans()
