#!/usr/bin/env python3
"""Locks a phone while a press is waiting on it, in Chromium. A scene can't stop a page's timers."""
import os
import re
import time
from datetime import datetime

import built_server
from built_server import eventually
from phone import CHROMIUM, Phone


def server_log():
    with open("server.log") as log:
        return log.read()


class Adult(built_server.Client):
    def __init__(self, name):
        super().__init__()
        account = {"name": name, "email": f"{name.lower()}@example.com", "password": "a-long-test-password"}
        self.call("account/join", **account)
        mail = eventually(lambda: re.search(account["email"] + r".*\n.*mail: +(\S+)\n", server_log()), "a code")
        self.call("account/join", code=mail[1], **account)


class Zoo:
    """Bo has Ava, Ben and Cal, Cy has offered him Dee, and roll 1 is open."""

    def __init__(self, ann, bo, cy):
        self.ann, self.bo, self.cy = ann, bo, cy
        self.id = ann.call("trips/create", details={"name": "Zoo", "date": "2027-03-01"})
        for adult, names in [(bo, "Ava\nBen\nCal"), (cy, "Dee")]:
            adult.call("invitations/ask_to_join", code=self.call(ann, "invitations/queue")["join_code"], phone="")
            adult.id = self.call(ann, "invitations/queue")["applicants"][0]["id"]
            self.call(ann, "invitations/let_in", applicant_id=adult.id)
            self.call(ann, "pupils/add", names=names, adult_id=adult.id)
        self.call(cy, "handovers/offer", giver_id=cy.id, receiver_id=bo.id, pupil_ids=[self.pupil("Dee")["id"]])
        self.call(ann, "rolls/call", number=1, place="")

    def call(self, adult, export, **arguments):
        return adult.call(export, trip_id=self.id, **arguments)

    def pupil(self, name):
        return next(it for it in self.call(self.ann, "board/current")["pupils"] if it["details"]["name"] == name)

    def last_seen_by(self, name):
        seen = self.pupil(name).get("last_seen")
        return seen and seen["adult"]["name"]

    def history(self, name):
        return [it["text"] for it in self.call(self.ann, "history/of_pupil", pupil_id=self.pupil(name)["id"])["lines"]]


def tick_ben_and_get_no_reply(trip, phone, hours_fast=0):
    phone.open(f"/trips/{trip.id}", hours_fast)
    phone.hold_replies()
    phone.press("Tick Ben")
    eventually(lambda: trip.pupil("Ben").get("ticked_by"), "Ben is ticked")


def a_late_tick_is_not_saved(trip, phone):
    tick_ben_and_get_no_reply(trip, phone)
    phone.press("Tick Ava")
    trip.call(trip.cy, "sightings/report", pupil_id=trip.pupil("Ava")["id"])
    phone.sleep(180)
    eventually(lambda: phone.says("wasn't saved") or trip.last_seen_by("Ava") == "Bo", "the tick ends")
    assert trip.last_seen_by("Ava") == "Cy" and trip.pupil("Ava")["is_uncounted"]
    assert trip.history("Ava") == ["Cy saw Ava", "Ann listed Ava with Bo"]

    phone.press("Tick Ava")
    eventually(lambda: trip.last_seen_by("Ava") == "Bo", "Bo ticks Ava again")
    assert not trip.pupil("Ava")["is_uncounted"] and not trip.pupil("Ben")["is_uncounted"]


def decline_dee_and_get_no_reply(trip, phone, hours_fast):
    phone.open(f"/trips/{trip.id}/pupils/{trip.pupil('Dee')['id']}", hours_fast)
    phone.hold_replies()
    phone.press("Decline Dee")
    eventually(lambda: not trip.pupil("Dee").get("handover"), "Dee is declined")


# What each press waits behind, the press, its pupil, and the line that it adds.
SIGHTINGS = [
    (tick_ben_and_get_no_reply, ["Tick Ava"], "Ava", "Bo ticked Ava in roll 1"),
    (tick_ben_and_get_no_reply, ["Accept Dee", "Yes, I have them"], "Dee", "Bo accepted Dee from Cy"),
    (decline_dee_and_get_no_reply, ["I see them now"], "Dee", "Bo saw Dee"),
]


def only_a_press_under_a_minute_old_is_a_sighting(trip, phone, seconds, hours_fast, get_stuck, presses, name, line):
    get_stuck(trip, phone, hours_fast)
    for label in presses:
        phone.press(label)
    phone.sleep(seconds)
    eventually(lambda: phone.says("wasn't saved") or line in trip.history(name), f"{presses} ends")
    assert (line in trip.history(name)) == (seconds < 60), f"{line}, after {seconds} s"
    if seconds >= 60:
        for label in presses:
            phone.press(label)
        eventually(lambda: line in trip.history(name), f"{presses} works again")
    assert trip.history(name).count(line) == 1 and trip.last_seen_by(name) == "Bo"


def taking_a_tick_back_is_never_too_late(trip, phone):
    trip.call(trip.bo, "rolls/set_ticked", pupil_id=trip.pupil("Ava")["id"], number=1, is_ticked=True)
    tick_ben_and_get_no_reply(trip, phone)
    phone.press("Tick Ava")
    phone.sleep(180)
    eventually(lambda: trip.pupil("Ava")["is_uncounted"], "Ava's tick is taken back")


def a_wrong_clock_makes_no_difference(trip, phone, hours_fast):
    phone.open(f"/trips/{trip.id}", hours_fast)
    before = time.time()
    phone.press("Tick Ava")
    seen = eventually(lambda: trip.pupil("Ava").get("last_seen"), "Ava is ticked")
    assert before - 1 <= datetime.fromisoformat(seen["at"].replace("Z", "+00:00")).timestamp() <= time.time() + 1


def main():
    if not CHROMIUM:
        with open(os.environ["SKIP_FILE"], "w") as reason:
            reason.write("It needs Chromium.")
        return

    with open("server.log", "w") as log, built_server.running(log, SMTP="log"):
        ann, bo, cy = map(Adult, ["Ann", "Bo", "Cy"])
        with Phone(bo) as phone:

            def on_a_new_trip(case, *arguments):
                case(Zoo(ann, bo, cy), phone, *arguments)

            on_a_new_trip(a_late_tick_is_not_saved)
            on_a_new_trip(taking_a_tick_back_is_never_too_late)
            for hours_fast in [1, -1]:
                on_a_new_trip(a_wrong_clock_makes_no_difference, hours_fast)
                for seconds in [40, 61]:
                    for sighting in SIGHTINGS:
                        on_a_new_trip(only_a_press_under_a_minute_old_is_a_sighting, seconds, hours_fast, *sighting)


if __name__ == "__main__":
    main()
