import test_tabs { css, open_tab }
import server/scenarios { becomes_true, wait }
import ./account { join_by_form, joined }
import ./main { play }
import ./trips
import ./zoo { new_trip }

with scenarios

test "a parent follows the link, creates an account, asks, and is let in" with test_tabs {
  play(() => {
    ann = joined("ann")
    trip_id = new_trip(ann, "Zoo")
    path: Text = "/join/{ann.send(Server.invitations.queue(trip_id)).join_code}"
    desk = ann.open_tab("/trips/{trip_id}/team")
    desk.click("Copy link")
    expect desk.copied() is some(link) and link.starts_with("http") and link.ends_with(path)

    phone = open_tab(path, browser: "phone")
    join_by_form(phone, "bo")
    expect phone.is_visible("Monday, March 1, 2027, organized by ann")
    phone.type("Your phone number", "ask my wife")
    phone.click("Ask to join")
    expect phone.is_visible("Enter a phone number, such as 07700 900123.")
    phone.type("Your phone number", "07700 900123")
    phone.click("Ask to join")

    wait(2s)
    expect desk.texts(css(".applicants div > *")) == ["bo", "bo@example.com"]
    desk.click("Let bo in")
    expect becomes_true(2s, () => phone.is_visible("You're on this trip."))
    expect desk.is_visible("Nobody is waiting to be let in.")
  })
}

test "asking gives nothing away, and someone who's been turned away can't be let in" {
  play(() => {
    (ann, mal) = (joined("ann"), joined("mal"))
    trip_id = new_trip(ann, "Zoo")
    code = ann.send(Server.invitations.queue(trip_id)).join_code
    mal.send(Server.invitations.ask_to_join(code, ""))
    mal_id = ann.send(Server.invitations.queue(trip_id)).applicants[0].id
    expect mal.send(Server.trips.one(trip_id)) fails e and e.kind is :not_found
    expect mal.send(Server.invitations.let_in(trip_id, mal_id)) fails e and e.kind is :not_found

    ann.send(Server.invitations.turn_away(trip_id, mal_id))
    expect ann.send(Server.invitations.let_in(trip_id, mal_id)) fails e
      and e.message == "That request has already been answered."
    expect mal.send(Server.invitations.open(code)).standing is :outside
  })
}

test "a link that has been replaced stops working" {
  play(() => {
    (ann, bo) = (joined("ann"), joined("bo"))
    trip_id = new_trip(ann, "Zoo")
    old_code = ann.send(Server.invitations.queue(trip_id)).join_code
    ann.send(Server.invitations.replace_link(trip_id))
    expect bo.send(Server.invitations.ask_to_join(old_code, "")) fails e
      and e.message.starts_with("This link doesn't work.")
    new_code = ann.send(Server.invitations.queue(trip_id)).join_code
    bo.send(Server.invitations.ask_to_join(new_code, ""))
    expect bo.send(Server.invitations.open(new_code)).standing is :waiting
  })
}

test "an organizer turns a stranger away, and replaces the link that reached them" with test_tabs {
  play(() => {
    (ann, mal) = (joined("ann"), joined("mal"))
    trip_id = new_trip(ann, "Zoo")
    code = ann.send(Server.invitations.queue(trip_id)).join_code
    mal.send(Server.invitations.ask_to_join(code, ""))
    desk = ann.open_tab("/trips/{trip_id}/team")
    desk.click("Turn mal away")
    expect mal.send(Server.invitations.open(code)).standing is :outside
    for press in ["Replace link", "Replace it"] { desk.click(press) }
    expect mal.send(Server.invitations.open(code)) fails e and e.kind is :not_found
  })
}
