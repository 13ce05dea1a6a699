import calls { Edit }
import server/scenarios
import ./main { play }
import ./board
import ./collectors
import ./pupils { PupilDetails }
import ./rolls
import ./team
import ./zoo { zoo_at_the_gate, zoo_trip }

with scenarios

const during_a_roll = "Nobody can be signed out during a roll. End the roll first."
const not_listed = "That pupil is no longer on this trip's list."

test "a pupil who is signed out leaves the list and later rolls, and every adult reads how" {
  play(() => {
    trip = zoo_at_the_gate()
    ava = trip.pupil("Ava").id
    trip.bo.send(trip.sign_out("Ava", :person("Jo Reed")))
    trip.bo.send(trip.sign_out("Ben", :alone))
    expect trip.who_has_whom() == "Cal: Bo, Dee: Cy"
    expect trip.handovers()
      == ["Bo signed Ben out to go home alone", "Bo signed Ava out to Jo Reed"]
    expect trip.history_of(ava)[0] == "Bo signed Ava out to Jo Reed"

    trip.ann.send(trip.call_roll(1, "Gate"))
    expect trip.bo.refusal(Server.rolls.set_ticked(ava, trip.id, 1, true)) == not_listed
    trip.bo.send(trip.tick("Cal"))
    trip.cy.send(trip.tick("Dee"))
    trip.ann.send(trip.complete_roll(1))
    expect trip.roll().outcome is :complete and trip.roll().counted == 2
  })
}

test "only a pupil's own adult signs them out, and not even an organizer" {
  play(() => {
    trip = zoo_at_the_gate()
    (to_sam, only_own) =
      (trip.sign_out("Ava", :person("Sam Reed")), "Only a pupil's own adult can sign them out.")
    for other in [trip.ann, trip.cy] {
      expect other.refusal(to_sam) == "{only_own} Ava is with Bo."
    }

    trip.bo.send(trip.offer("Ava", trip.cy))
    expect trip.cy.refusal(to_sam) == "{only_own} Ava is with Bo."
    trip.cy.send(trip.accept("Ava"))
    expect trip.bo.refusal(to_sam) == "{only_own} Ava is with Cy."
    trip.cy.send(to_sam)
    expect trip.cy.refusal(to_sam) == not_listed
  })
}

test "a sign-out is refused for a roll, a handover, no entries and a lost entry, in that order" {
  play(() => {
    trip = zoo_at_the_gate()
    to_lee = trip.sign_out("Cal", :person("Lee Wu"))
    trip.bo.send(trip.offer("Cal", trip.cy))
    trip.ann.send(trip.call_roll(1, "Gate"))
    expect trip.ann.refusal(to_lee).starts_with("Only a pupil's own adult")
    expect trip.bo.refusal(to_lee) == during_a_roll
    trip.ann.send(trip.end_roll_early(1))
    expect trip.bo.refusal(to_lee) == "Cal is in the middle of a handover. Settle that first."
    trip.bo.send(trip.withdraw("Cal"))
    expect trip.bo.refusal(to_lee) == "Nobody is named to collect Cal. Ask an organizer."
    trip.allow("Cal", "Kim Wu")
    for call in [to_lee, trip.sign_out("Cal", :alone)] {
      expect trip.bo.refusal(call) == "Cal can no longer go home that way. Check, and try again."
    }

    trip.allow("Cal", "Kim Wu, Lee Wu")
    trip.bo.send(to_lee)
  })
}

test "once a pupil has gone home, nobody is sent their notes or entries, or can change them" {
  play(() => {
    trip = zoo_at_the_gate()
    (ava, taking_off) = (trip.pupil("Ava"), trip.take_off("Ava"))
    trip.bo.send(trip.sign_out("Ava", :person("Jo Reed")))
    for person in [trip.ann, trip.bo] {
      sent = person.client.post_call(Server.board.current(trip.id)).body
      expect not sent.contains("Inhaler") and not sent.contains("Sam Reed")
    }

    ann = trip.ann.client
    expect ann.send(
      Server.pupils.update(trip.id, ava.id, Edit.of(ava.details, ava.details))
    ) fails e and e.message == not_listed
    expect ann.send(
      Server.collectors.update(trip.id, ava.id, Edit.of("Sam Reed\nJo Reed", ""))
    ) fails e and e.message == not_listed
    expect trip.ann.refusal(trip.paste("Ava:")) == "Line 1: Nobody on the list is called Ava."
    expect trip.ann.refusal(taking_off) == not_listed
  })
}

test "a pupil who has gone home counts toward the 500, and one who was taken off doesn't" {
  play(() => {
    trip = zoo_at_the_gate()
    trip.bo.send(trip.sign_out("Ben", :alone))
    trip.ann.send(trip.take_off("Cal"))
    names = List.filled_by(498, n => "Pupil {n}")
    expect trip.ann.refusal(trip.share_out(names.join("\n"))) == "A trip can have up to 500 pupils."
    trip.ann.send(trip.share_out(names[1..].join("\n")))
  })
}

// ## Taking it back

const already_taken_back = "That sign-out has already been taken back. Check, and try again."

test "a pupil comes back just as they were, but their name is now fixed" {
  play(() => {
    trip = zoo_at_the_gate()
    ava = trip.pupil("Ava")
    trip.bo.send(trip.sign_out("Ava", :person("Jo Reed")))
    trip.ann.send(trip.take_back("Ava"))
    expect trip.pupil("Ava") == ava and ava.details.care_note == "Inhaler" and ava.last_seen is none
    lines: List<Text> = ["Ann took back Ava's sign-out", "Bo signed Ava out to Jo Reed"]
    expect trip.handovers() == lines
    expect trip.history_of(ava.id)
      == lines + ["Ann changed who may collect Ava", "Ann listed Ava with Bo"]
    expect trip.describe("Ava", PupilDetails { ..ava.details, name: "Eve" }) fails e
      and e.message.starts_with("Ava has been signed out before, so the name has to stay.")
  })
}

test "neither step changes who saw the pupil last" {
  play(() => {
    trip = zoo_at_the_gate()
    trip.cy.send(trip.report("Ben"))
    seen = trip.pupil("Ben").last_seen
    trip.bo.send(trip.sign_out("Ben", :alone))
    trip.ann.send(trip.take_back("Ben"))
    expect trip.pupil("Ben").last_seen == seen and seen?.adult.name == "Cy"
  })
}

test "a stale screen never takes back a later sign-out" {
  play(() => {
    trip = zoo_at_the_gate()
    trip.bo.send(trip.sign_out("Ava", :person("Jo Reed")))
    first = trip.take_back("Ava")
    trip.ann.send(first)
    expect trip.bo.refusal(first) == already_taken_back
    trip.bo.send(trip.sign_out("Ava", :person("Jo Reed")))
    for person in [trip.ann, trip.bo] { expect person.refusal(first) == already_taken_back }
    expect trip.who_has_whom() == "Ben: Bo, Cal: Bo, Dee: Cy"
  })
}

test "a pupil who comes back during a roll has to be ticked in it" {
  play(() => {
    trip = zoo_at_the_gate()
    trip.bo.send(trip.sign_out("Ben", :alone))
    trip.ann.send(trip.call_roll(1, "Gate"))
    for name in ["Ava", "Cal"] { trip.bo.send(trip.tick(name)) }
    trip.cy.send(trip.tick("Dee"))
    expect trip.bo.refusal(trip.sign_out("Ava", :person("Jo Reed"))) == during_a_roll
    expect trip.cy.refusal(trip.take_back("Ben"))
      == "Only the adult who signed a pupil out, or an organizer, can take that back."
    trip.bo.send(trip.take_back("Ben"))
    expect trip.ann.refusal(trip.complete_roll(1)) == "1 pupil hasn't been counted yet."
    trip.bo.send(trip.tick("Ben"))
    trip.ann.send(trip.complete_roll(1))
  })
}

test "a pupil can't come back to an adult who has left, or while another has their name" {
  play(() => {
    trip = zoo_at_the_gate()
    trip.cy.send(trip.sign_out("Dee", :person("Pat Fox")))
    trip.cy.send(Server.team.remove(trip.id, trip.cy.id))
    expect trip.ann.refusal(trip.take_back("Dee"))
      == "Dee can't go back to Cy, who is no longer on the trip."

    trip.bo.send(trip.sign_out("Ava", :person("Sam Reed")))
    name = each("Ava", "AVA")
    trip.ann.send(trip.list(name, trip.bo))
    expect trip.entries(name) == "" and trip.pupil(name).details.care_note == ""
    expect trip.bo.refusal(trip.take_back("Ava"))
      == "Ava can't come back while another pupil on the list has that name."
    trip.ann.send(trip.take_off(name))
    trip.bo.send(trip.take_back("Ava"))
    expect trip.pupil("Ava").details.care_note == "Inhaler"
  })
}

test "a pupil can't come back while a look-alike is listed" {
  play(() => {
    trip = zoo_trip()
    trip.ann.send(trip.list("Mary-Jo", trip.bo))
    trip.allow("Mary-Jo", "alone")
    trip.bo.send(trip.sign_out("Mary-Jo", :alone))
    trip.ann.send(trip.list("Mary\u{2013}Jo", trip.cy))
    expect trip.bo.refusal(trip.take_back("Mary-Jo"))
      == "Mary-Jo can't come back while another pupil on the list has that name."
    trip.ann.send(trip.take_off("Mary\u{2013}Jo"))
    trip.bo.send(trip.take_back("Mary-Jo"))
    expect trip.pupil("Mary-Jo").adult.name == "Bo"
  })
}
