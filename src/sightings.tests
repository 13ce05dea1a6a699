import test_server
import test_tabs { css }
import server/scenarios { wait }
import ./main { play }
import ./zoo { zoo_in_a_roll }

with scenarios

test "a pupil was last seen by whoever last ticked, accepted or reported them" {
  play(() => {
    trip = zoo_in_a_roll()
    expect trip.pupil("Ava").last_seen is none
    trip.bo.send(trip.tick("Ava"))
    trip.ann.send(trip.offer("Ava", trip.cy))
    expect trip.pupil("Ava").last_seen?.adult.name == "Bo"
    trip.cy.send(trip.accept("Ava"))
    expect trip.pupil("Ava").last_seen?.adult.name == "Cy"
    trip.ann.send(trip.report("Ava"))
    expect trip.pupil("Ava").last_seen?.adult.name == "Ann"
    expect trip.pupil("Ben").last_seen is none
  })
}

test "reporting a pupil neither counts them nor moves them" {
  play(() => {
    trip = zoo_in_a_roll()
    trip.cy.send(trip.report("Ava"))
    expect trip.pupil("Ava").is_uncounted and trip.pupil("Ava").adult.name == "Bo"
  })
}

test "taking a tick back restores the sighting before it" {
  play(() => {
    trip = zoo_in_a_roll()
    trip.bo.send(trip.tick("Ava"))
    at_the_gate = trip.pupil("Ava").last_seen
    wait(1h)
    trip.ann.send(trip.call_roll(2, "Lunch"))
    for is_ticked in [true, true, false, false, true] { trip.bo.send(trip.tick("Ava", is_ticked)) }
    expect trip.pupil("Ava").last_seen != at_the_gate
    trip.bo.send(trip.tick("Ava", false))
    expect trip.pupil("Ava").last_seen == at_the_gate
  })
}

test "taking a tick back leaves the sightings that came after it" {
  play(() => {
    trip = zoo_in_a_roll()
    trip.bo.send(trip.tick("Ava"))
    trip.cy.send(trip.report("Ava"))
    trip.bo.send(trip.tick("Ava", false))
    expect trip.pupil("Ava").last_seen?.adult.name == "Cy"
  })
}

// test/locked_phone.py has the presses that wait on a phone which is asleep.
test "a press that a long outage held up is never saved, and can be made again" with test_tabs {
  play(() => {
    trip = zoo_in_a_roll()
    trip.cy.send(trip.offer("Dee", trip.bo))
    (name, screen, presses): (Text, Text, List<Text>) = each(
      ("Ava", "", ["Tick Ava"]),
      ("Dee", "", ["Accept Dee", "Yes, I have them"]),
      ("Ava", "/pupils/{trip.pupil("Ava").id}", ["I see them now"]),
    )

    bo = trip.open(trip.bo, screen)
    bo.set_network(:lost_request(test_server.every_time), only: "/_calls/")
    for press in presses { bo.click(press) }
    wait(3m)
    bo.set_network(:ok)
    wait(20s)
    expect trip.pupil(name).last_seen is none and bo.has_text(css("body"), "Please check.")
    for press in presses { bo.click(press) }
    wait(2s)
    expect trip.pupil(name).last_seen?.adult.name == "Bo"
  })
}
