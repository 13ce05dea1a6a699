#!/usr/bin/env python3
"""Takes the largest trip that's allowed through a whole roll, on the built server."""
import http.cookiejar
import json
import os
import subprocess
import time
import urllib.request
import uuid

PUPILS = 500
URL = os.environ["URL"].rstrip("/")
LOGIN = {"email": "admin@example.com", "password": "a-long-test-password"}
browser = urllib.request.build_opener(
    urllib.request.ProxyHandler({}), urllib.request.HTTPCookieProcessor(http.cookiejar.CookieJar())
)


def call(export, **arguments):
    headers = {"Content-Type": "application/json", "Idempotency-Key": str(uuid.uuid4()), "Origin": URL}
    request = urllib.request.Request(f"{URL}/_calls/{export}", json.dumps(arguments).encode(), headers)
    with browser.open(request, timeout=30) as reply:
        return json.load(reply)


def wait_for_server():
    for _ in range(300):
        try:
            return browser.open(f"{URL}/healthz", timeout=5).close()
        except OSError:
            time.sleep(0.1)
    raise SystemExit("The server didn't start.")


def count_everyone():
    call("account/sign_in", **LOGIN)
    trip_id = call("trips/create", details={"name": "Whole school", "date": "2027-03-01"})
    call("pupils/add", trip_id=trip_id, names="\n".join(f"Pupil {n}" for n in range(PUPILS)))
    call("rolls/call", trip_id=trip_id, number=1, place="Playground")
    for pupil in call("board/current", trip_id=trip_id)["pupils"]:
        call("rolls/set_ticked", pupil_id=pupil["id"], trip_id=trip_id, number=1, is_ticked=True)
    call("rolls/complete", trip_id=trip_id, number=1)

    began = time.monotonic()
    roll = call("board/current", trip_id=trip_id)["roll"]
    print(f"The board took {(time.monotonic() - began) * 1000:.0f} ms.")
    assert (roll["outcome"], roll["counted"]) == ("complete", PUPILS), roll


settings = {**os.environ, "ADMIN_EMAIL": LOGIN["email"], "ADMIN_PASSWORD": LOGIN["password"]}
with subprocess.Popen([os.environ["PROGRAM"]], env=settings) as server:
    try:
        wait_for_server()
        count_everyone()
    finally:
        server.terminate()
