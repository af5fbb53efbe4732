"""Starts and calls the built server, for the scripts here and in slow/. It isn't a test itself."""
import http.client
import json
import os
import subprocess
import tempfile
import time
from concurrent.futures import ThreadPoolExecutor
from datetime import datetime, timezone

OPERATOR = "an-operator-token-for-this-script"
PORT = int(os.environ["PORT"])


class Server:
    """Runs the server on an empty folder, with these extra settings, for the length of a `with`."""

    def __init__(self, **settings):
        self.folder = tempfile.TemporaryDirectory()
        self.settings = dict(os.environ, OPERATOR_TOKENS=f"ops:{OPERATOR}", DATA=self.folder.name, **settings)

    def __enter__(self):
        self.start()
        return self

    def __exit__(self, *_):
        self.kill()
        self.folder.cleanup()

    def start(self):
        self.process = subprocess.Popen([os.environ["PROGRAM"]], env=self.settings, stdout=subprocess.PIPE)
        assert self.process.stdout.readline(), "the server didn't start"

    def kill(self):
        self.process.kill()
        self.process.wait()


def connect():
    return http.client.HTTPConnection("127.0.0.1", PORT, timeout=120)


def call(token, method, path, body=None):
    """Returns the status and the body, which is parsed if it's JSON."""
    headers = {"Authorization": f"Bearer {token}"}
    if isinstance(body, dict):
        body, headers["Content-Type"] = json.dumps(body), "application/json"
    connection = connect()
    connection.request(method, path, body, headers)
    response = connection.getresponse()
    content = response.read()
    connection.close()
    is_json = "json" in response.getheader("Content-Type", "")
    return response.status, json.loads(content) if is_json else content


def register(name):
    assert call(OPERATOR, "POST", "/parties", {"name": name})[0] == 201
    return call(OPERATOR, "POST", f"/parties/{name}/keys")[1]["token"]


def open_channel(name):
    assert call(OPERATOR, "POST", "/channels", {"name": name, "sender": "paylo", "receiver": "bank"})[0] == 201
    return f"/channels/{name}"


def deposit_all(sender, channel, numbers, query=""):
    """Deposits an empty file under each number, and returns the set of the refusals' codes."""
    with ThreadPoolExecutor(8) as pool:
        replies = pool.map(lambda n: call(sender, "PUT", f"{channel}/files/{n}?{query}", b""), numbers)
        return {body["error"] for status, body in replies if status != 201}


def rfc3339(seconds):
    return datetime.fromtimestamp(seconds, timezone.utc).strftime("%Y-%m-%dT%H:%M:%S.%fZ")


def wait_until(seconds):
    time.sleep(max(0, seconds - time.time()))
