import test_tabs { BrowserTab, css }
import server/scenarios { wait }
import ./main { play }
import ./zoo { Zoo, zoo_in_a_roll, zoo_trip }

with scenarios, test_tabs

test "each roll is listed as it ended, whatever has happened since" {
  play(() => {
    trip = zoo_in_a_roll()
    for name in ["Ava", "Ben"] { trip.bo.send(trip.tick(name)) }
    trip.ann.send(trip.end_roll_early(1))
    trip.ann.send(trip.take_off("Dee"))
    wait(1h)
    trip.ann.send(trip.call_roll(2))
    for name in ["Ava", "Ben", "Cal"] { trip.bo.send(trip.tick(name)) }
    trip.ann.send(trip.call_roll(3, "Coach"))

    cy = trip.open(trip.cy, "/history")
    expect cy.texts(css(".rolls .badge")) == ["Counting now", "Complete", "Incomplete"]
    expect cy.texts(css(".rolls li div > *")) == [
      "Roll 3: Coach", "Called by Ann, Mar 1, 2027, 10:00 AM", "0 of 3 counted",
      "Roll 2", "Called by Ann, Mar 1, 2027, 10:00 AM", "3 of 3 counted",
      "Roll 1: Gate", "Called by Ann, Mar 1, 2027, 9:00 AM", "2 of 4 counted",
      "Not counted: Cal and Dee",
    ]
  })
}

test "every step of a handover is listed, with who took it and when" {
  play(() => {
    trip = zoo_in_a_roll()
    for name in ["Ava", "Ben"] { trip.bo.send(trip.offer(name, trip.cy)) }
    trip.ann.send(trip.offer("Cal", trip.cy))
    wait(10m)
    trip.cy.send(trip.accept("Ava"))
    trip.cy.send(trip.tick("Ava"))
    trip.cy.send(trip.decline("Ben"))
    trip.bo.send(trip.withdraw("Cal"))
    trip.ann.send(trip.end_roll_early(1))
    trip.ann.send(trip.take_off("Dee"))

    bo = trip.open(trip.bo, "/history")
    expect bo.texts(css(".timeline p")) == [
      "Ann took Dee off the list: Collected early",
      "Bo withdrew the offer of Cal",
      "Cy declined to take Ben",
      "Cy accepted Ava from Bo",
      "Ann offered Cal to Cy",
      "Bo offered Ben to Cy",
      "Bo offered Ava to Cy",
    ]
    expect bo.texts(css(".timeline small"))[3..5] == ["9:10 AM", "9:00 AM"]
    expect bo.texts(css(".timeline .day")) == ["Monday, March 1, 2027"]
  })
}

test "a long history goes on to an older page" {
  play(() => {
    trip = zoo_trip()
    for _ in 0..26 {
      trip.bo.send(trip.offer("Ava", trip.cy))
      trip.cy.send(trip.decline("Ava"))
    }

    bo = trip.open(trip.bo, "/history")
    expect bo.count(css(".timeline p")) == 50
    bo.click("Older")
    expect bo.texts(css(".timeline p")) == ["Cy declined to take Ava", "Bo offered Ava to Cy"]
  })
}

fn call_rolls(trip: Zoo, first: Int, last: Int) {
  for number in first..=last { trip.ann.send(trip.call_roll(number)) }
}

fn expect_rolls(tab: BrowserTab, newest: Int, oldest: Int) {
  expect tab.texts(css(".rolls strong"))
    == List.filled_by(newest - oldest + 1, i => Text("Roll {newest - i}"))
  expect tab.is_visible("Older rolls") == (oldest > 1)
}

test "the rolls are shown 20 at a time, beginning with the newest" {
  play(() => {
    trip = zoo_trip()
    call_rolls(trip, 1, 20)
    bo = trip.open(trip.bo, "/history")
    expect_rolls(bo, 20, 1)
    call_rolls(trip, 21, 41)
    wait(2s)
    expect_rolls(bo, 41, 22)
    bo.click("Older rolls")
    expect_rolls(bo, 21, 2)
    bo.click("Older rolls")
    expect_rolls(bo, 1, 1)
  })
}

test "going back through the rolls or the handovers leaves the other list where it was" {
  play(() => {
    trip = zoo_trip()
    call_rolls(trip, 1, 21)
    for _ in 0..26 {
      trip.bo.send(trip.offer("Ava", trip.cy))
      trip.cy.send(trip.decline("Ava"))
    }

    for presses in [["Older rolls", "Older"], ["Older", "Older rolls"]] {
      bo = trip.open(trip.bo, "/history")
      for press in presses { bo.click(press) }
      expect_rolls(bo, 1, 1)
      expect bo.count(css(".timeline p")) == 2
    }
  })
}

test "a trip with no rolls says so, and a roll that's yet to come leads to the latest" {
  play(() => {
    trip = zoo_trip()
    bo = trip.open(trip.bo, each("/history", "/history?roll=9223372036854775807"))
    expect bo.is_visible("No roll has been called yet.") and not bo.is_visible("Older rolls")
    call_rolls(trip, 1, 2)
    wait(2s)
    expect_rolls(bo, 2, 1)
  })
}
