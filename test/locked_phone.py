#!/usr/bin/env python3
"""Locks a phone while a press is waiting on it, in Chromium. A scene can't stop a page's timers."""
import fcntl
import json
import os
import re
import shutil
import subprocess
import time
from datetime import datetime

import built_server
from built_server import URL, eventually

CHROMIUM = os.environ.get("CHROME_PATH") or shutil.which("chromium") or shutil.which("google-chrome")


def server_log():
    with open("server.log") as log:
        return log.read()


class Adult(built_server.Client):
    def __init__(self, name):
        super().__init__()
        account = {"name": name, "email": f"{name.lower()}@example.com", "password": "a-long-test-password"}
        self.call("account/join", **account)
        mail = eventually(lambda: re.search(account["email"] + r".*\n.*mail: +(\S+)\n", server_log()), "a code")
        self.call("account/join", code=mail[1], **account)


class Zoo:
    """Bo has Ava, Ben and Cal, Cy has offered him Dee, and roll 1 is open."""

    def __init__(self):
        self.id = ann.call("trips/create", details={"name": "Zoo", "date": "2027-03-01"})
        for adult, names in [(bo, "Ava\nBen\nCal"), (cy, "Dee")]:
            adult.call("invitations/ask_to_join", code=self.call(ann, "invitations/queue")["join_code"], phone="")
            adult.id = self.call(ann, "invitations/queue")["applicants"][0]["id"]
            self.call(ann, "invitations/let_in", applicant_id=adult.id)
            self.call(ann, "pupils/add", names=names, adult_id=adult.id)
        self.call(cy, "handovers/offer", giver_id=cy.id, receiver_id=bo.id, pupil_ids=[self.pupil("Dee")["id"]])
        self.call(ann, "rolls/call", number=1, place="")

    def call(self, adult, export, **arguments):
        return adult.call(export, trip_id=self.id, **arguments)

    def pupil(self, name):
        return next(it for it in self.call(ann, "board/current")["pupils"] if it["details"]["name"] == name)

    def last_seen_by(self, name):
        seen = self.pupil(name).get("last_seen")
        return seen and seen["adult"]["name"]

    def history(self, name):
        return [it["text"] for it in self.call(ann, "history/of_pupil", pupil_id=self.pupil(name)["id"])["lines"]]


# While a phone sleeps, its timers and its steady clock stand still, and only its date goes on. So
# moving the date stands for a sleep, and takes no time. Replies can be held up on their way in.
PHONE = """
  Object.assign(window, { ahead: Number(sessionStorage.ahead ?? 0), signal: Promise.resolve() });
  const RealDate = Date, realFetch = fetch;
  window.Date = class extends RealDate {
    constructor(...given) { given.length ? super(...given) : super(RealDate.now() + ahead) }
    static now() { return RealDate.now() + ahead }
  };
  window.fetch = async (...request) => { const reply = await realFetch(...request); await signal; return reply };
  window.holdReplies = () => { signal = new Promise(resolve => { window.releaseReplies = resolve }) };
  window.control = label => [...document.querySelectorAll("button, input")]
    .find(it => (it.ariaLabel ?? it.innerText.trim()) == label && it.checkVisibility());
"""


class Phone:
    def __init__(self, adult):
        # Chromium takes commands on descriptor 3, and answers on 4.
        (commands, self.commands), (self.answers, answers) = os.pipe(), os.pipe()
        commands, answers = (fcntl.fcntl(end, fcntl.F_DUPFD, 5) for end in (commands, answers))
        flags = ["--headless", "--no-proxy-server", "--remote-debugging-pipe", f"--user-data-dir={os.getcwd()}/phone"]
        self.process = subprocess.Popen(
            [CHROMIUM, *flags, *(["--no-sandbox"] if os.geteuid() == 0 else [])],
            preexec_fn=lambda: (os.dup2(commands, 3), os.dup2(answers, 4)),
            close_fds=False,
            stderr=subprocess.DEVNULL,
        )
        self.unread, self.session, self.hours_fast = b"", {}, 0
        target = self.send("Target.createTarget", url="about:blank")
        self.session = self.send("Target.attachToTarget", flatten=True, **target)
        self.send("Page.enable")
        self.send("Page.addScriptToEvaluateOnNewDocument", source=f"{{ {PHONE} }}")
        self.send("Emulation.setDeviceMetricsOverride", width=390, height=844, deviceScaleFactor=1, mobile=True)
        for cookie in adult.cookies:
            self.send("Network.setCookie", name=cookie.name, value=cookie.value, secure=cookie.secure, url=URL)

    def send(self, method, **params):
        os.write(self.commands, json.dumps({"id": 1, "method": method, "params": params, **self.session}).encode() + b"\0")
        while True:
            while b"\0" not in self.unread:
                self.unread += os.read(self.answers, 1 << 16)
            message, _, self.unread = self.unread.partition(b"\0")
            if "id" in (answer := json.loads(message)):
                return answer["result"]

    def run(self, script):
        return self.send("Runtime.evaluate", expression=script, returnByValue=True)["result"].get("value")

    def open(self, path):
        self.run(f"window.isOld = true; sessionStorage.ahead = {self.hours_fast * 3_600_000}")
        self.send("Page.navigate", url=URL + path)
        is_open = "!window.isOld && document.readyState == 'complete' && !!document.querySelector('main button')"
        eventually(lambda: self.run(is_open), f"{path} opens")

    def press(self, label):
        control = f"control({json.dumps(label)})"
        eventually(lambda: self.run(f"!!{control}"), f"{label} shows")
        self.run(f"{control}.click()")

    def sleep(self, seconds):
        self.run(f"ahead += {seconds * 1000}; releaseReplies()")

    def says_it_was_not_saved(self):
        return "wasn't saved" in self.run("document.body.innerText")


def tick_ben_and_get_no_reply(trip):
    phone.open(f"/trips/{trip.id}")
    phone.run("holdReplies()")
    phone.press("Tick Ben")
    eventually(lambda: trip.pupil("Ben").get("ticked_by"), "Ben is ticked")


def a_late_tick_is_not_saved():
    trip = Zoo()
    tick_ben_and_get_no_reply(trip)
    phone.press("Tick Ava")
    trip.call(cy, "sightings/report", pupil_id=trip.pupil("Ava")["id"])
    phone.sleep(180)
    eventually(lambda: phone.says_it_was_not_saved() or trip.last_seen_by("Ava") == "Bo", "the tick ends")
    assert trip.last_seen_by("Ava") == "Cy" and trip.pupil("Ava")["is_uncounted"]
    assert trip.history("Ava") == ["Cy saw Ava", "Ann listed Ava with Bo"]

    phone.press("Tick Ava")
    eventually(lambda: trip.last_seen_by("Ava") == "Bo", "Bo ticks Ava again")
    assert not trip.pupil("Ava")["is_uncounted"] and not trip.pupil("Ben")["is_uncounted"]


def decline_dee_and_get_no_reply(trip):
    phone.open(f"/trips/{trip.id}/pupils/{trip.pupil('Dee')['id']}")
    phone.run("holdReplies()")
    phone.press("Decline Dee")
    eventually(lambda: not trip.pupil("Dee").get("handover"), "Dee is declined")


# What each press waits behind, the press, its pupil, and the line that it adds.
SIGHTINGS = [
    (tick_ben_and_get_no_reply, ["Tick Ava"], "Ava", "Bo ticked Ava in roll 1"),
    (tick_ben_and_get_no_reply, ["Accept Dee", "Yes, I have them"], "Dee", "Bo accepted Dee from Cy"),
    (decline_dee_and_get_no_reply, ["I see them now"], "Dee", "Bo saw Dee"),
]


def only_a_press_under_a_minute_old_is_a_sighting(seconds, hours_fast, get_stuck, presses, name, line):
    trip = Zoo()
    phone.hours_fast = hours_fast
    get_stuck(trip)
    for label in presses:
        phone.press(label)
    phone.sleep(seconds)
    eventually(lambda: phone.says_it_was_not_saved() or line in trip.history(name), f"{presses} ends")
    assert (line in trip.history(name)) == (seconds < 60), f"{line}, after {seconds} s"
    if seconds >= 60:
        for label in presses:
            phone.press(label)
        eventually(lambda: line in trip.history(name), f"{presses} works again")
    assert trip.history(name).count(line) == 1 and trip.last_seen_by(name) == "Bo"


def taking_a_tick_back_is_never_too_late():
    trip = Zoo()
    trip.call(bo, "rolls/set_ticked", pupil_id=trip.pupil("Ava")["id"], number=1, is_ticked=True)
    tick_ben_and_get_no_reply(trip)
    phone.press("Tick Ava")
    phone.sleep(180)
    eventually(lambda: trip.pupil("Ava")["is_uncounted"], "Ava's tick is taken back")


def a_wrong_clock_makes_no_difference(hours_fast):
    trip = Zoo()
    phone.hours_fast = hours_fast
    phone.open(f"/trips/{trip.id}")
    before = time.time()
    phone.press("Tick Ava")
    seen = eventually(lambda: trip.pupil("Ava").get("last_seen"), "Ava is ticked")
    assert before - 1 <= datetime.fromisoformat(seen["at"].replace("Z", "+00:00")).timestamp() <= time.time() + 1


if not CHROMIUM:
    with open(os.environ["SKIP_FILE"], "w") as reason:
        reason.write("It needs Chromium.")
    raise SystemExit

with open("server.log", "w") as log, built_server.running(log, SMTP="log"):
    ann, bo, cy = map(Adult, ["Ann", "Bo", "Cy"])
    phone = Phone(bo)
    try:
        a_late_tick_is_not_saved()
        taking_a_tick_back_is_never_too_late()
        for hours_fast in [1, -1]:
            a_wrong_clock_makes_no_difference(hours_fast)
            for seconds in [40, 61]:
                for sighting in SIGHTINGS:
                    only_a_press_under_a_minute_old_is_a_sighting(seconds, hours_fast, *sighting)
    finally:
        phone.process.terminate()
        phone.process.wait()
