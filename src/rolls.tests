import sim
import tasks
import server/scenarios { kill, start, wait }
import ./main { play }
import ./zoo { only_organizers, zoo_in_a_roll, zoo_trip, zoo_without_pupils }

with scenarios

test "a roll can't be completed until the last pupil is ticked, and a restart loses no tick" {
  play(() => {
    trip = zoo_in_a_roll()
    for name in ["Ava", "Ben", "Cal", "Ava"] { trip.bo.send(trip.tick(name)) }
    kill()
    start([])
    expect trip.ann.refusal(trip.complete_roll(1)) == "1 pupil hasn't been counted yet."
    trip.cy.send(trip.tick("Dee"))
    trip.ann.send(trip.complete_roll(1))
    expect trip.roll().outcome is :complete and trip.roll().counted == 4
    expect trip.bo.refusal(trip.tick("Ava", false)) == "Roll 1 has already ended."
  })
}

test "only whoever has a pupil at that moment can tick them" {
  play(() => {
    trip = zoo_in_a_roll()
    refusal = "Only a pupil's own adult can tick them."
    trip.bo.send(trip.offer("Ava", trip.cy))
    for other in [trip.ann, trip.cy] {
      expect other.refusal(trip.tick("Ava")) == "{refusal} Ava is with Bo."
    }

    trip.cy.send(trip.accept("Ava"))
    expect trip.bo.refusal(trip.tick("Ava")) == "{refusal} Ava is with Cy."
    expect trip.roll().counted == 0
    trip.cy.send(trip.tick("Ava"))
  })
}

test "a tick lasts through a handover, and either of those two adults can take it back" {
  play(() => {
    trip = zoo_in_a_roll()
    trip.bo.send(trip.offer("Ava", trip.cy))
    trip.bo.send(trip.tick("Ava"))
    trip.cy.send(trip.accept("Ava"))
    expect trip.ann.refusal(trip.tick("Ava", false)).starts_with("Only a pupil's own adult")
    expect trip.pupil("Ava").ticked_by?.name == "Bo"
    [trip.bo, trip.cy][each(0, 1)].send(trip.tick("Ava", false))
    expect trip.roll().counted == 0
  })
}

test "a new roll counts everyone afresh, and a late tick for the old one doesn't count" {
  play(() => {
    trip = zoo_in_a_roll()
    trip.bo.send(trip.tick("Ava"))
    late_tick = trip.tick("Ben")
    trip.ann.send(trip.call_roll(2, "Lunch"))
    expect trip.bo.refusal(late_tick) == "Roll 1 has already ended."
    expect trip.ann.refusal(trip.end_roll_early(1)) == "Roll 1 has already ended."
    expect trip.ann.refusal(trip.call_roll(2, "Lunch")) == "Another roll has just been called."
    expect trip.roll().counted == 0 and trip.roll().uncounted.size == 4
  })
}

test "a missing pupil can't be struck off to complete a roll, and a latecomer has to be counted" {
  play(() => {
    trip = zoo_in_a_roll()
    for name in ["Ava", "Ben", "Cal"] { trip.bo.send(trip.tick(name)) }
    expect trip.ann.refusal(trip.take_off("Dee"))
      .starts_with("Nobody can be taken off the list during a roll.")
    trip.ann.send(trip.list("Eve", trip.cy))
    expect trip.ann.refusal(trip.complete_roll(1)) == "2 pupils haven't been counted yet."
    trip.ann.send(trip.end_roll_early(1))
    trip.ann.send(trip.take_off("Dee"))
    expect trip.roll().outcome is :incomplete and trip.roll().uncounted.size == 2
  })
}

test "if a tick is taken back just as the roll is completed, only one of the two happens" (
  _order: sim.Seed,
) {
  set_time_limit(5m)
  play(() => {
    trip = zoo_in_a_roll()
    for name in ["Ava", "Ben", "Cal"] { trip.bo.send(trip.tick(name)) }
    trip.cy.send(trip.tick("Dee"))
    (rivals, presses) = ([trip.ann, trip.cy], [trip.complete_roll(1), trip.tick("Dee", false)])
    statuses = simulate(only: [], () => {
      tasks.map_index(2, i => rivals[i].client.post_call(presses[i]).status())
    })

    expect (trip.roll().outcome, trip.roll().counted) is (:complete, 4) | (:open, 3)
    expect statuses == if trip.roll().outcome is :complete { [200, 400] } else { [400, 200] }
  })
}

test "a chaperone can't call or end a roll" {
  play(() => {
    trip = zoo_in_a_roll()
    for press in [
      trip.call_roll(2),
      trip.complete_roll(1),
      trip.end_roll_early(1),
    ] {
      expect trip.bo.refusal(press) == only_organizers
    }
  })
}

test "a roll needs pupils" {
  play(() => {
    trip = zoo_without_pupils()
    expect trip.ann.refusal(trip.call_roll(1)) == "List some pupils before you call a roll."
  })
}

test "rolls and handovers still work once the trip's date has passed" {
  play(() => {
    trip = zoo_trip()
    trip.bo.send(trip.offer("Ava", trip.cy))
    wait(16h)
    trip.ann.send(trip.call_roll(1, "Back at school"))
    trip.cy.send(trip.accept("Ava"))
    trip.cy.send(trip.tick("Ava"))
    expect trip.roll().counted == 1
  })
}
