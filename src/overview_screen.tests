import test_tabs { css }
import server/scenarios { wait }
import ./main { play }
import ./screens { everyone_was_ticked, not_yet_counted }
import ./team
import ./zoo { Zoo, zoo_in_a_roll, zoo_trip }

with scenarios, test_tabs

test "an organizer calls a roll, watches it come in, and completes it" {
  play(() => {
    trip = zoo_trip()
    ann = trip.open(trip.ann, "/everyone")
    expect ann.is_visible("No roll has been called yet.") and ann.count(css(".uncounted li")) == 0
    ann.click("Call a roll")
    ann.type("Where are you? (optional)", "Gate")
    ann.click("Start counting")
    trip.bo.send(trip.tick("Ben"))
    trip.cy.send(trip.report("Cal"))
    wait(150s)

    expect ann.texts(css(".roll .about > *, .total"))
      == ["Counting now", "Roll 1: Gate, 2 minutes ago", "1 of 4 counted"]
    expect ann.count(css(".tally i")) == 4 and ann.count(css(".tally .counted")) == 1
    expect ann.is_visible("Not yet counted 3")
    expect ann.texts(css(".uncounted li p")) == ["Ava with Bo", "Cal with Bo", "Dee with Cy"]
    expect ann.texts(css(".uncounted small"))
      == ["Not seen yet", "Seen by Cy, 2 minutes ago", "Not seen yet"]
    expect ann.texts(css(".group h3, .group .badge, .group a"))
      == ["Ann", "0 pupils", "Bo", "1 of 3", "Ava", "Ben", "Cal", "Cy", "0 of 1", "Dee"]
    expect ann.texts(css(".group .ticked")) == ["Ben"] and not ann.is_visible("Complete the roll")

    for name in ["Ava", "Cal"] { trip.bo.send(trip.tick(name)) }
    trip.cy.send(trip.tick("Dee"))
    wait(2s)
    ann.click("Complete the roll")
    expect ann.texts(css(".roll .badge, .total")) == ["Complete", "4 of 4 counted"]

    // A complete roll mustn't vouch for a child who wasn't in it.
    trip.ann.send(trip.list("Eve", trip.cy))
    wait(2s)
    expect ann.is_visible("1 listed since, and not yet counted")
    expect ann.texts(css(".uncounted li p")) == ["Eve with Cy"]
  })
}

test "nothing is all clear or green until the last pupil is ticked" {
  play(() => {
    trip = zoo_in_a_roll()
    for name in ["Ava", "Ben"] { trip.bo.send(trip.tick(name)) }
    trip.cy.send(trip.tick("Dee"))
    ann = trip.open(trip.ann, "/everyone")
    expect ann.texts(css(".roll .badge")) == ["Counting now"]
    expect ann.texts(css(".badge.success")) == ["1 of 1"]
    expect ann.texts(css(".group .danger, .group .missing")) == ["2 of 3", "Cal"]

    trip.bo.send(trip.tick("Cal"))
    wait(2s)
    expect ann.texts(css(".badge.success")) == ["All ticked", "3 of 3", "1 of 1"]
    expect ann.count(css(".group .danger, .group .missing")) == 0
  })
}

test "a roll that's ended early goes on showing who was missed" {
  play(() => {
    trip = zoo_in_a_roll()
    for name in ["Ava", "Ben", "Cal"] { trip.bo.send(trip.tick(name)) }
    (ann, cy) = (trip.open(trip.ann, "/everyone"), trip.open(trip.cy, "/everyone"))
    expect cy.count(css(".roll button")) == 0
    ann.click("End early")
    expect ann.is_visible("It will be recorded as incomplete, with 1 not counted.")
    ann.click("End as incomplete")
    wait(2s)
    expect cy.texts(css(".roll .badge, .total")) == ["Incomplete", "3 of 4 counted"]
    expect cy.texts(css(".uncounted li p")) == ["Dee with you"]
  })
}

test "an organizer who is ending a roll is told that a second pupil has just become uncounted" {
  play(() => {
    trip = zoo_in_a_roll()
    for name in ["Ava", "Ben", "Cal"] { trip.bo.send(trip.tick(name)) }
    ann = trip.open(trip.ann, "/everyone")
    ann.click("End early")
    trip.bo.send(trip.tick("Ava", false))
    wait(2s)
    expect ann.texts(css("dialog p")) == ["It will be recorded as incomplete, with 2 not counted."]
  })
}

type BosPupil = Int where 0 <= it < 3

test "while ticks come and go, the question on ending a roll says what would be recorded" (
  presses: [BosPupil; 6],
) {
  set_time_limit(5m)
  play(() => {
    trip = zoo_in_a_roll()
    trip.cy.send(trip.tick("Dee"))
    ann = trip.open(trip.ann, "/everyone")
    ann.click("End early")
    var is_ticked = [false; 3], is_asking = true
    for at in presses {
      is_ticked[at] = not is_ticked[at]
      trip.bo.send(trip.tick(["Ava", "Ben", "Cal"][at], is_ticked[at]))
      wait(2s)
      missing = is_ticked.count(it => not it)
      if missing == 0 { is_asking = false }
      warning: Text = "It will be recorded as incomplete, with {missing} not counted."
      expect ann.texts(css("dialog p")).join("") == if is_asking { warning } else { "" }
    }

    // The question was about roll 1, so it mustn't be left to end another.
    trip.ann.send(trip.call_roll(2))
    wait(2s)
    expect not ann.is_visible("End as incomplete")
  })
}

test "a dialog that was left open can't wipe out a roll that's been called since" {
  play(() => {
    trip = zoo_trip()
    ann = trip.open(trip.ann, "/everyone")
    ann.click("Call a roll")
    trip.ann.send(trip.call_roll(1, "Gate"))
    wait(2s)
    ann.click("Start counting")
    expect ann.is_visible("Another roll has just been called.") and trip.roll().number == 1
  })
}

test "a handover shows until it's answered, and is overdue after five minutes" {
  play(() => {
    trip = zoo_trip()
    ann = trip.open(trip.ann, "/everyone")
    trip.bo.send(trip.offer("Ben", trip.cy))
    wait(290s)
    expect ann.texts(css(".in-handover li div > *"))
      == ["Ben from Bo to Cy", "Offered 4 minutes ago", "Not seen yet"]
    expect ann.texts(css(".group .badge")) == ["0 pupils", "3 pupils", "1 pupil"]
    wait(20s)
    expect ann.is_visible("Overdue")
    trip.cy.send(trip.accept("Ben"))
    wait(2s)
    expect ann.is_visible("Nobody is between groups.")
    expect ann.texts(css(".group .badge")) == ["0 pupils", "2 pupils", "2 pupils"]
  })
}

test "the phone beside an uncounted pupil calls their adult, and beside a handover, its receiver" {
  play(() => {
    trip = zoo_in_a_roll()
    for name in ["Ben", "Cal"] { trip.bo.send(trip.tick(name)) }
    trip.cy.send(trip.tick("Dee"))
    trip.bo.send(trip.offer("Ava", trip.cy))
    ann = trip.open(trip.ann, "/everyone")
    expect ann.name_of(css(".uncounted .button")) == "Call Bo"
    expect ann.name_of(css(".in-handover .button")) == "Call Cy"
    expect ann.is_visible("In mid-handover 1")
  })
}

// ## Pupils who are taken off the list after a roll

const dee_is_off_sick = "Dee wasn't counted. Ann took them off the list: Off sick"
const cal_is_at_the_dentist = "Cal wasn't counted. Ann took them off the list: Dentist"

fn tick_and_end_early(trip: Zoo, ticked: [Str]) {
  for name in ticked { trip.bo.send(trip.tick(name)) }
  trip.ann.send(trip.end_roll_early(1))
}

fn zoo_with_dee_off_sick() -> Zoo {
  trip = zoo_in_a_roll()
  tick_and_end_early(trip, ticked: ["Ava", "Ben", "Cal"])
  trip.ann.send(trip.take_off("Dee", reason: "Off sick"))
  trip
}

test "a pupil whom the roll missed is still named after being taken off the list" {
  play(() => {
    trip = zoo_in_a_roll()
    (ann, bo) = (trip.open(trip.ann, "/everyone"), trip.open(trip.bo, "/everyone"))
    tick_and_end_early(trip, ticked: ["Ava", "Ben", "Cal"])
    trip.ann.send(trip.take_off("Dee", reason: "Off sick"))
    wait(2s)
    for tab in [ann, bo] {
      expect tab.texts(css(".roll .badge, .total")) == ["Incomplete", "3 of 4 counted"]
      expect not_yet_counted(tab) == ["Not yet counted", dee_is_off_sick]
      expect tab.count(css(".uncounted .button")) == 0
    }

    expect trip.open(trip.bo, "/history").is_visible("Not counted: Dee")
  })
}

test "a pupil who is still being looked for comes first, and alone has a number and a phone" {
  play(() => {
    trip = zoo_in_a_roll()
    tick_and_end_early(trip, ticked: ["Ava", "Ben"])
    trip.ann.send(trip.take_off("Cal", reason: "Dentist"))
    bo = trip.open(trip.bo, "/everyone")
    expect bo.is_visible("2 of 4 counted")
    expect not_yet_counted(bo) == ["Not yet counted 1", "Dee with Cy", cal_is_at_the_dentist]
    expect bo.count(css(".uncounted .button")) == 1
    expect bo.name_of(css(".uncounted .button")) == "Call Cy"
  })
}

test "those who were taken off are in name order" {
  play(() => {
    trip = zoo_in_a_roll()
    tick_and_end_early(trip, ticked: ["Ava", "Ben"])
    trip.ann.send(trip.take_off("Dee", reason: "Off sick"))
    trip.ann.send(trip.take_off("Cal", reason: "Dentist"))
    expect not_yet_counted(trip.open(trip.bo, "/everyone"))
      == ["Not yet counted", cal_is_at_the_dentist, dee_is_off_sick]
  })
}

test "the line goes when the next roll is called" {
  play(() => {
    trip = zoo_with_dee_off_sick()
    ann = trip.open(trip.ann, "/everyone")
    trip.ann.send(trip.call_roll(2))
    wait(2s)
    expect not_yet_counted(ann)
      == ["Not yet counted 3", "Ava with Bo", "Ben with Bo", "Cal with Bo"]

    for name in ["Ava", "Ben", "Cal"] { trip.bo.send(trip.tick(name)) }
    trip.ann.send(trip.complete_roll(2))
    wait(2s)
    expect ann.is_visible("3 of 3 counted")
    expect not_yet_counted(ann) == ["Not yet counted", everyone_was_ticked]
  })
}

test "a pupil who was ticked, or listed after the roll, gets no line on being taken off" {
  play(() => {
    trip = zoo_in_a_roll()
    for name in ["Ava", "Ben", "Cal"] { trip.bo.send(trip.tick(name)) }
    trip.cy.send(trip.tick("Dee"))
    trip.ann.send(trip.complete_roll(1))
    trip.ann.send(trip.take_off("Dee"))
    trip.ann.send(trip.list("Eve", trip.cy))
    trip.ann.send(trip.take_off("Eve"))
    bo = trip.open(trip.bo, "/everyone")
    expect bo.texts(css(".roll .badge, .total")) == ["Complete", "4 of 4 counted"]
    expect not_yet_counted(bo) == ["Not yet counted", everyone_was_ticked]
  })
}

test "a pupil who is listed afresh is looked for, and their line stays" {
  play(() => {
    trip = zoo_with_dee_off_sick()
    trip.ann.send(trip.list("Dee", trip.bo))
    ann = trip.open(trip.ann, "/everyone")
    expect not_yet_counted(ann) == ["Not yet counted 1", "Dee with Bo", dee_is_off_sick]
    expect ann.is_visible("3 of 4 counted")
      and ann.is_visible("1 listed since, and not yet counted")
  })
}

test "the line still names an organizer who has left the trip" {
  play(() => {
    trip = zoo_in_a_roll()
    tick_and_end_early(trip, ticked: ["Ava", "Ben", "Cal"])
    trip.ann.send(Server.team.set_role(trip.id, trip.cy.id, :organizer))
    trip.cy.send(trip.take_off("Dee", reason: "Going home with me"))
    trip.ann.send(Server.team.remove(trip.id, trip.cy.id))
    expect not_yet_counted(trip.open(trip.bo, "/everyone"))
      == ["Not yet counted", "Dee wasn't counted. Cy took them off the list: Going home with me"]
  })
}
