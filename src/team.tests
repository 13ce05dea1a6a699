import sim
import tasks
import test_tabs { css }
import server/scenarios { becomes_true, wait }
import ./account { joined }
import ./invitations
import ./main { play }
import ./zoo { Person, Zoo, let_in, new_trip, only_organizers, zoo_trip, zoo_without_pupils }

with scenarios

test "each adult is listed with the pupils that they have, and not those they've been offered"
    with test_tabs {
  play(() => {
    trip = zoo_trip()
    trip.bo.send(trip.offer("Ava", trip.cy))
    expect trip.open(trip.cy, "/team").texts(css(".adults small")) == [
      "Organizer · 0 pupils",
      "Chaperone · 3 pupils",
      "07700 900123",
      "Chaperone · 1 pupil",
      "07700 900123",
    ]
  })
}

test "an adult's number becomes a link that the others can call" with test_tabs {
  play(() => {
    trip = zoo_without_pupils()
    bo = trip.open(trip.bo, "/team")
    bo.type("Your phone number on the day", "+44 7700 900456")
    bo.click("Save number")
    expect trip.open(trip.cy, "/team").attribute("Call Bo", "href") == "tel:+447700900456"
  })
}

test "a pupil has a phone button only if their adult has a number, and is someone else"
    with test_tabs {
  play(() => {
    trip = zoo_trip()
    _ = trip.bo.client.send(Server.team.set_my_phone(trip.id, Edit.of("07700 900123", "")))
    (ann, phone) = (trip.open(trip.ann, "/going-home"), "a[href^='tel:']")
    expect ann.count(css(phone)) == 1 and ann.name_of(css(phone)) == "Call Cy"
    expect ann.texts(css("li:has({phone}) .pupil-link")) == ["Dee"]

    (ava, dee): (Text, Text) = ("/pupils/{trip.pupil("Ava").id}", "/pupils/{trip.pupil("Dee").id}")
    expect trip.open(trip.ann, dee).name_of(css(phone)) == "Call Cy"
    expect trip.open(trip.ann, ava).count(css(phone)) == 0
    expect trip.open(trip.cy, dee).count(css(phone)) == 0
  })
}

test "an adult's number can be read without a mouse" with test_tabs {
  play(() => {
    trip = zoo_without_pupils()
    expect trip.open(trip.ann, "/team").has_text(css(".adults"), "07700 900123")
  })
}

test "everyone can read each adult's own number beside their name" (has_phone: [Bool; 3])
    with test_tabs {
  play(() => {
    trip = zoo_without_pupils()
    people = [trip.ann, trip.bo, trip.cy]
    numbers: List<Phone> = ["020 7946 0001", "+44 7700 900002", "(555) 010-0003"]
    for i, person in people {
      saved = person.client.send(Server.team.list(trip.id))[i].phone
      number: Phone = if has_phone[i] { numbers[i] } else { "" }
      _ = person.client.send(Server.team.set_my_phone(trip.id, Edit.of(saved, number)))
    }

    for reader in people {
      rows = trip.open(reader, "/team").texts(css(".adults li"))
      for i, number in numbers {
        expect rows.map(row => row.contains(number))
          == List.filled_by(3, at => at == i and has_phone[i])
      }
    }
  })
}

test "an organizer promotes one chaperone and removes another, who loses the trip at once"
    with test_tabs {
  play(() => {
    trip = zoo_without_pupils()
    (ann, cy) = (trip.open(trip.ann, "/team"), trip.open(trip.cy, "/team"))
    ann.click("Manage Bo")
    ann.click("Make organizer")
    ann.click("Manage Cy")
    ann.click("Remove from the trip")
    ann.click("Remove")
    expect ann.texts(css(".adults div > *"))
      == ["Ann (you)", "Organizer · 0 pupils", "Bo", "Organizer · 0 pupils", "07700 900123"]
    expect becomes_true(2s, () => cy.is_visible("You aren't on this trip, or it has been deleted."))
  })
}

test "an adult can't leave or be removed until they have no pupils" {
  play(() => {
    trip = zoo_trip()
    removal = Server.team.remove(trip.id, trip.cy.id)
    for person in [trip.ann, trip.cy] {
      expect person.refusal(removal)
        == "Cy still has pupils. Another adult has to accept them first."
    }

    trip.ann.send(trip.take_off("Dee"))
    trip.cy.send(removal)
    expect trip.who_has_whom() == "Ava: Bo, Ben: Bo, Cal: Bo"
  })
}

test "a chaperone can leave, but can't manage anyone" with test_tabs {
  play(() => {
    trip = zoo_without_pupils()
    for call in [
      Server.team.remove(trip.id, trip.cy.id),
      Server.team.set_role(trip.id, trip.bo.id, :organizer),
      Server.invitations.let_in(trip.id, trip.cy.id),
      Server.invitations.turn_away(trip.id, trip.cy.id),
      Server.invitations.replace_link(trip.id),
    ] {
      expect trip.bo.refusal(call) == only_organizers
    }

    expect trip.bo.client.send(Server.invitations.queue(trip.id)) fails e and e.kind is :forbidden
    bo = trip.open(trip.bo, "/team")
    expect not bo.is_visible("Manage Cy") and not bo.is_visible("Invite chaperones")
    bo.click("Leave")
    bo.click("Leave the trip")
    expect bo.is_visible("No trips coming up")
  })
}

test "a trip keeps an organizer, even if two of them demote each other at once" (_order: sim.Seed) {
  set_time_limit(5m)
  play(() => {
    trip = zoo_without_pupils()
    expect trip.ann.refusal(Server.team.remove(trip.id, trip.ann.id)).starts_with("A trip needs")
    expect trip.ann.refusal(Server.team.set_role(trip.id, trip.ann.id, :chaperone))
      .starts_with("A trip needs")

    trip.ann.send(Server.team.set_role(trip.id, trip.bo.id, :organizer))
    rivals = [trip.ann, trip.bo]
    replies = simulate(only: [], () => {
      tasks.map_index(
        2,
        i => rivals[i].client.post_call(
          Server.team.set_role(trip.id, rivals[1 - i].id, :chaperone)
        ),
      )
    })

    expect trip.cy.client.send(Server.team.list(trip.id)).count(it => it.role is :organizer) == 1
    for i, reply in replies {
      expect reply.status() == if trip.board(rivals[i]).is_organizer { 200 } else { 403 }
    }
  })
}

// ## The only organizer

const notice = "You're the only organizer. If you can't sign in, nobody can call a roll or hand over your pupils. Make another adult an organizer."

// Returns the screens that show it.
fn notices(trip: Zoo, person: Person) -> Text {
  tab = trip.open(person)
  ["My group", "Team"]
    .filter(screen => {
      tab.click(css("nav a", showing: screen))
      tab.is_visible(notice)
    })
    .join(", ")
}

test "a trip's only organizer is asked for a deputy, but not on My group during a roll"
    with test_tabs {
  play(() => {
    trip = zoo_trip()
    expect notices(trip, trip.ann) == "My group, Team" and notices(trip, trip.bo) == ""
    trip.ann.send(trip.call_roll(1, "Gate"))
    expect notices(trip, trip.ann) == "Team"
    trip.ann.send(Server.team.set_role(trip.id, trip.bo.id, :organizer))
    expect notices(trip, trip.ann) == "" and notices(trip, trip.bo) == ""
    trip.bo.send(Server.team.set_role(trip.id, trip.ann.id, :chaperone))
    expect notices(trip, trip.ann) == "" and notices(trip, trip.bo) == "Team"
    trip.bo.send(trip.end_roll_early(1))
    expect notices(trip, trip.bo) == "My group, Team"
  })
}

test "an organizer is asked for a deputy once there's another adult, even with no pupils"
    with test_tabs {
  play(() => {
    ann = joined("Ann")
    trip_id = new_trip(ann, "Zoo")
    (group, team) = (ann.open_tab("/trips/{trip_id}"), ann.open_tab("/trips/{trip_id}/team"))
    expect not group.is_visible(notice) and not team.is_visible(notice)
    _ = let_in(ann, trip_id, joined("Bo"))
    wait(2s)
    expect group.is_visible(notice) and team.is_visible(notice)
    for press in ["Go to Team", "Manage Bo", "Make organizer"] { group.click(press) }
    expect not group.is_visible(notice)
  })
}
