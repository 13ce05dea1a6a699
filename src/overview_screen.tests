import test_tabs { css }
import server/scenarios { wait }
import ./main { play }
import ./zoo { zoo_in_a_roll, zoo_trip }

with scenarios, test_tabs

test "an organizer calls a roll, watches it come in, and completes it" {
  play(() => {
    trip = zoo_trip()
    ann = trip.open(trip.ann, "/everyone")
    expect ann.is_visible("No roll has been called yet.") and ann.count(css(".uncounted li")) == 0
    ann.click("Call a roll")
    ann.type("Where are you? (optional)", "Gate")
    ann.click("Start counting")
    trip.bo.send(trip.tick("Ben"))
    trip.cy.send(trip.report("Cal"))
    wait(150s)

    expect ann.texts(css(".roll .about > *, .total"))
      == ["Counting now", "Roll 1: Gate, 2 minutes ago", "1 of 4 counted"]
    expect ann.count(css(".tally i")) == 4 and ann.count(css(".tally .counted")) == 1
    expect ann.is_visible("Not yet counted 3")
    expect ann.texts(css(".uncounted li p")) == ["Ava with Bo", "Cal with Bo", "Dee with Cy"]
    expect ann.texts(css(".uncounted small"))
      == ["Not seen yet", "Seen by Cy, 2 minutes ago", "Not seen yet"]
    expect ann.texts(css(".group h3, .group .badge, .group a"))
      == ["Ann", "0 pupils", "Bo", "1 of 3", "Ava", "Ben", "Cal", "Cy", "0 of 1", "Dee"]
    expect ann.texts(css(".group .ticked")) == ["Ben"] and not ann.is_visible("Complete the roll")

    for name in ["Ava", "Cal"] { trip.bo.send(trip.tick(name)) }
    trip.cy.send(trip.tick("Dee"))
    wait(2s)
    ann.click("Complete the roll")
    expect ann.texts(css(".roll .badge, .total")) == ["Complete", "4 of 4 counted"]

    // A complete roll mustn't vouch for a child who wasn't in it.
    trip.ann.send(trip.list("Eve", trip.cy))
    wait(2s)
    expect ann.is_visible("1 listed since, and not yet counted")
    expect ann.texts(css(".uncounted li p")) == ["Eve with Cy"]
  })
}

test "nothing is all clear or green until the last pupil is ticked" {
  play(() => {
    trip = zoo_in_a_roll()
    for name in ["Ava", "Ben"] { trip.bo.send(trip.tick(name)) }
    trip.cy.send(trip.tick("Dee"))
    ann = trip.open(trip.ann, "/everyone")
    expect ann.texts(css(".roll .badge")) == ["Counting now"]
    expect ann.texts(css(".badge.success")) == ["1 of 1"]
    expect ann.texts(css(".group .danger, .group .missing")) == ["2 of 3", "Cal"]

    trip.bo.send(trip.tick("Cal"))
    wait(2s)
    expect ann.texts(css(".badge.success")) == ["All ticked", "3 of 3", "1 of 1"]
    expect ann.count(css(".group .danger, .group .missing")) == 0
  })
}

test "an organizer who is ending a roll is told that a second pupil has just become uncounted" {
  play(() => {
    trip = zoo_in_a_roll()
    for name in ["Ava", "Ben", "Cal"] { trip.bo.send(trip.tick(name)) }
    ann = trip.open(trip.ann, "/everyone")
    ann.click("End early")
    trip.bo.send(trip.tick("Ava", false))
    wait(2s)
    expect ann.texts(css("dialog p")) == ["It will be recorded as incomplete, with 2 not counted."]
  })
}

type BosPupil = Int where 0 <= it < 3

test "while ticks come and go, the question on ending a roll says what would be recorded" (
  presses: [BosPupil; 6],
) {
  set_time_limit(5m)
  play(() => {
    trip = zoo_in_a_roll()
    trip.cy.send(trip.tick("Dee"))
    ann = trip.open(trip.ann, "/everyone")
    ann.click("End early")
    var is_ticked = [false; 3], is_asking = true
    for at in presses {
      is_ticked[at] = not is_ticked[at]
      trip.bo.send(trip.tick(["Ava", "Ben", "Cal"][at], is_ticked[at]))
      wait(2s)
      missing = is_ticked.count(it => not it)
      if missing == 0 { is_asking = false }
      warning: Text = "It will be recorded as incomplete, with {missing} not counted."
      expect ann.texts(css("dialog p")).join("") == if is_asking { warning } else { "" }
    }

    // The question was about roll 1, so it mustn't be left to end another.
    trip.ann.send(trip.call_roll(2))
    wait(2s)
    expect not ann.is_visible("End as incomplete")
  })
}

test "a dialog that was left open can't wipe out a roll that's been called since" {
  play(() => {
    trip = zoo_trip()
    ann = trip.open(trip.ann, "/everyone")
    ann.click("Call a roll")
    trip.ann.send(trip.call_roll(1, "Gate"))
    wait(2s)
    ann.click("Start counting")
    expect ann.is_visible("Another roll has just been called.") and trip.roll().number == 1
  })
}

test "a handover shows until it's answered, and is overdue after five minutes" {
  play(() => {
    trip = zoo_trip()
    ann = trip.open(trip.ann, "/everyone")
    trip.bo.send(trip.offer("Ben", trip.cy))
    wait(290s)
    expect ann.texts(css(".in-handover li div > *"))
      == ["Ben from Bo to Cy", "Offered 4 minutes ago", "Not seen yet"]
    expect ann.texts(css(".group .badge")) == ["0 pupils", "3 pupils", "1 pupil"]
    wait(20s)
    expect ann.is_visible("Overdue")
    trip.cy.send(trip.accept("Ben"))
    wait(2s)
    expect ann.is_visible("Nobody is between groups.")
    expect ann.texts(css(".group .badge")) == ["0 pupils", "2 pupils", "2 pupils"]
  })
}

test "the phone beside an uncounted pupil calls their adult, and beside a handover, its receiver" {
  play(() => {
    trip = zoo_in_a_roll()
    for name in ["Ben", "Cal"] { trip.bo.send(trip.tick(name)) }
    trip.cy.send(trip.tick("Dee"))
    trip.bo.send(trip.offer("Ava", trip.cy))
    ann = trip.open(trip.ann, "/everyone")
    expect ann.name_of(css(".uncounted .button")) == "Call Bo"
    expect ann.name_of(css(".in-handover .button")) == "Call Cy"
    expect ann.is_visible("In mid-handover 1")
  })
}
