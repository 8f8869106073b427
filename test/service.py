"""Helpers for the scripts, which run the built program on an empty database."""
import contextlib
import json
import os
import subprocess
import time
import urllib.error
import urllib.request

ADMIN = "a token for the scripts"
PORT = int(os.environ["PORT"])


def call(method, path, token=None, body=None, port=PORT):
    """Returns the reply's status and its JSON."""
    headers = {"content-type": "application/json"}
    if token:
        headers["authorization"] = f"Bearer {token}"
    data = None if body is None else json.dumps(body).encode()
    request = urllib.request.Request(f"http://127.0.0.1:{port}{path}", data, headers, method=method)
    try:
        reply = urllib.request.urlopen(request, timeout=60)
    except urllib.error.HTTPError as refusal:
        reply = refusal
    return reply.status, json.loads(reply.read() or "null")


def ok(method, path, token=None, body=None):
    status, value = call(method, path, token, body)
    assert 200 <= status < 300, (method, path, status, value)
    return value


@contextlib.contextmanager
def server(port=PORT):
    settings = {**os.environ, "PORT": str(port), "ADMIN_TOKEN": ADMIN}
    process = subprocess.Popen([os.environ["PROGRAM"]], env=settings, stdout=subprocess.DEVNULL)
    try:
        for _ in range(600):
            assert process.poll() is None, "the server stopped"
            with contextlib.suppress(OSError):
                urllib.request.urlopen(f"http://127.0.0.1:{port}/healthz", timeout=5)
                break
            time.sleep(0.1)
        yield process
    finally:
        process.terminate()
        process.wait()


class Wedding:
    """A registry whose wedding is over, so that every report can be read."""

    def __init__(self):
        self.couple = ok("POST", "/sign-up", body={"name": "Ann"})["token"]
        details = {"title": "Ann and Al", "wedding_at": "2020-06-01T12:00:00Z", "address": "Here"}
        self.id = ok("POST", "/registries", self.couple, details)["id"]
        self.path = f"/registries/{self.id}"
        self.code = ok("POST", f"{self.path}/invitations", self.couple, {"role": "guest"})["code"]

    def add_guest(self, name):
        token = ok("POST", "/sign-up", body={"name": name})["token"]
        ok("POST", "/join", token, {"code": self.code})
        return token

    def wish_for(self, alternatives):
        """Returns the wish's id and its items' ids."""
        body = {"title": "A wish", "alternatives": [{"items": items} for items in alternatives]}
        wish = ok("POST", f"{self.path}/wishes", self.couple, body)
        return wish["id"], [item["id"] for one in wish["alternatives"] for item in one["items"]]
