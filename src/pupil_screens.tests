import test_tabs { css }
import server/scenarios { wait }
import ./main { play }
import ./zoo { zoo_in_a_roll, zoo_without_pupils }

with scenarios, test_tabs

test "an organizer pastes a list, mends a mistake in it, and gives it to a chaperone" {
  play(() => {
    trip = zoo_without_pupils()
    ann = trip.open(trip.ann, "/pupils")
    expect ann.is_visible("No pupils have been listed yet.")
    ann.click("Add pupils")
    ann.type("Names, one on each line", "Sam\nAva\nSam")
    ann.type("Give them to", "Cy (has 0)")
    ann.click("Add to the list")
    expect ann.is_visible("Two pupils would be called Sam. Add an initial to tell them apart.")
    ann.type("Names, one on each line", "Sam T\nAva\nSam B")
    ann.click("Add to the list")
    expect ann.is_visible("3 on the list")
    expect ann.texts(css("td a")) == ["Ava", "Sam B", "Sam T"]
    expect trip.who_has_whom() == "Ava: Cy, Sam B: Cy, Sam T: Cy"
  })
}

test "a chaperone looks up who has a pupil" {
  play(() => {
    trip = zoo_in_a_roll()
    trip.bo.send(trip.tick("Ben"))
    trip.bo.send(trip.offer("Ben", trip.ann))
    wait(3m)
    cy = trip.open(trip.cy, "/pupils")
    expect not cy.is_visible("Add pupils")
    cy.type("Find a pupil", "ben")
    wait(1s)
    expect cy.texts(css("tbody td"))
      == ["Ben", "Bo offered to Ann", "Seen by Bo, 3 minutes ago", ""]
  })
}
