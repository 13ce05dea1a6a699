"""Starts the built server, and calls it. With no #! line, this isn't run as a script itself."""
import contextlib
import http.cookiejar
import json
import os
import subprocess
import time
import urllib.request
import uuid

URL = os.environ["URL"].rstrip("/")


def eventually(find, what):
    deadline = time.monotonic() + 60
    while not (found := find()):
        assert time.monotonic() < deadline, f"This never happened: {what}"
        time.sleep(0.05)
    return found


class Client:
    """Calls the server as a page would, with cookies of its own."""

    def __init__(self):
        self.cookies = http.cookiejar.CookieJar()
        self.opener = urllib.request.build_opener(
            urllib.request.ProxyHandler({}), urllib.request.HTTPCookieProcessor(self.cookies)
        )

    def call(self, export, **arguments):
        headers = {"Content-Type": "application/json", "Idempotency-Key": str(uuid.uuid4()), "Origin": URL}
        body = json.dumps(arguments, ensure_ascii=False).encode()
        with self.opener.open(urllib.request.Request(f"{URL}/_calls/{export}", body, headers), timeout=30) as reply:
            return json.load(reply)


def is_serving():
    try:
        with Client().opener.open(f"{URL}/healthz", timeout=5):
            return True
    except OSError:
        return False


@contextlib.contextmanager
def running(log=None, **settings):
    """Runs the server for the length of a `with`. What it prints goes to the file `log`, if there is one."""
    with subprocess.Popen([os.environ["PROGRAM"]], env={**os.environ, **settings}, stdout=log, stderr=log) as server:
        try:
            eventually(is_serving, "the server starts")
            yield
        finally:
            server.terminate()
