#!/usr/bin/env python3
"""Takes the largest trip that's allowed through a roll, the gate and many empty rolls, on the built server."""
import json
import time
import urllib.error

import built_server

PUPILS = 500
ROLLS = 600
LOGIN = {"email": "admin@example.com", "password": "a-long-test-password"}
call = built_server.Client().call


def start_trip():
    call("account/sign_in", **LOGIN)
    trip_id = call("trips/create", details={"name": "Whole school", "date": "2027-03-01"})
    call("pupils/add", trip_id=trip_id, names="\n".join(f"Pupil {n}" for n in range(PUPILS)))
    return trip_id


def take_a_longest_name(first_letter):
    name = first_letter + "\U00020bb7" * 99
    assert call("account/change_name", change={"was": call("account/my_name"), "now": f" {name} "}) == name
    return name


def timed_board(trip_id):
    began = time.monotonic()
    board = call("board/current", trip_id=trip_id)
    print(f"The board took {(time.monotonic() - began) * 1000:.0f} ms.")
    return board


def count_everyone(trip_id):
    call("rolls/call", trip_id=trip_id, number=1, place="Playground")
    for pupil in call("board/current", trip_id=trip_id)["pupils"]:
        call("rolls/set_ticked", pupil_id=pupil["id"], trip_id=trip_id, number=1, is_ticked=True)
    call("rolls/complete", trip_id=trip_id, number=1)

    roll = timed_board(trip_id)["roll"]
    assert (roll["outcome"], roll["counted"]) == ("complete", PUPILS), roll


def miss_everyone_and_take_them_off(trip_id):
    call("rolls/call", trip_id=trip_id, number=2, place="Coach")
    call("rolls/end_early", trip_id=trip_id, number=2)
    reason = "x" * 200
    for pupil in timed_board(trip_id)["pupils"]:
        adult_id = pupil["adult"]["id"]
        call("pupils/take_off", trip_id=trip_id, pupil_id=pupil["id"], seen_adult_id=adult_id, reason=reason)

    lines = [(absentee["name"], absentee["how_they_left"]) for absentee in timed_board(trip_id)["absentees"]]
    admin = call("account/my_name")
    assert lines == [(f"Pupil {n}", f"{admin} took them off the list: {reason}") for n in range(PUPILS)], lines


def sign_everyone_out():
    trip_id = start_trip()
    # Each entry has 60 characters, nearly all of four bytes.
    entries = [[f"{n:03}{k}" + "\U00020bb7" * 56 for k in range(6)] for n in range(PUPILS)]
    pasted = "\n".join(f"Pupil {n}: {', '.join(entries[n])}" for n in range(PUPILS))
    began = time.monotonic()
    call("collectors/paste", trip_id=trip_id, lines=pasted)
    print(f"The paste took {(time.monotonic() - began) * 1000:.0f} ms.")

    for n, pupil in enumerate(timed_board(trip_id)["pupils"]):
        assert pupil["collectors"] == [{"person": entry} for entry in entries[n]], pupil
        call("sign_outs/sign_out", trip_id=trip_id, pupil_id=pupil["id"], collector=pupil["collectors"][5])

    board, admin = timed_board(trip_id), call("account/my_name")
    lines = [f"{admin} signed Pupil {n} out to {entries[n][5]}" for n in reversed(range(PUPILS))]
    assert board["pupils"] == [] and [it["line"] for it in board["gone_home"]] == lines

    try:
        call("pupils/add", trip_id=trip_id, names="One more")
        raise SystemExit("One more pupil was listed.")
    except urllib.error.HTTPError as refusal:
        assert json.load(refusal)["message"] == "A trip can have up to 500 pupils."

    new_name = take_a_longest_name("B")
    assert [it["line"] for it in timed_board(trip_id)["gone_home"]] == lines
    moves = [(it["text"], it["new_names"]) for it in call("history/moves", trip_id=trip_id)["lines"]]
    assert moves == [(line, f"{admin} is now called {new_name}.") for line in lines[:50]], moves

    first = board["gone_home"][-1]
    call("sign_outs/take_back", trip_id=trip_id, pupil_id=first["pupil_id"], sign_out_id=first["id"])
    assert [it["details"]["name"] for it in timed_board(trip_id)["pupils"]] == ["Pupil 0"]

    # The server's rules would refuse this if it left any entry or sign-out behind.
    call("trips/delete", seen=call("trips/one", trip_id=trip_id))


def read_a_long_history():
    trip_id = start_trip()
    for number in range(1, ROLLS + 1):
        call("rolls/call", trip_id=trip_id, number=number, place="")
    call("rolls/end_early", trip_id=trip_id, number=ROLLS)

    pages = [call("history/roll_page", trip_id=trip_id)]
    while pages[-1].get("older"):
        pages.append(call("history/roll_page", trip_id=trip_id, newest=pages[-1]["older"]))
    print(f"History's first page has {len(json.dumps(pages[0])) / 1e6:.1f} MB.")

    assert all(len(page["rolls"]) == 20 for page in pages)
    rolls = [(it["roll"]["number"], len(it["uncounted_names"])) for page in pages for it in page["rolls"]]
    assert rolls == [(number, PUPILS) for number in range(ROLLS, 0, -1)], rolls


def main():
    with built_server.running(ADMIN_EMAIL=LOGIN["email"], ADMIN_PASSWORD=LOGIN["password"]):
        trip_id = start_trip()
        take_a_longest_name("A")
        count_everyone(trip_id)
        miss_everyone_and_take_them_off(trip_id)
        sign_everyone_out()
        read_a_long_history()


if __name__ == "__main__":
    main()
