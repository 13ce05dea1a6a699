import test_tabs { css }
import server/scenarios { wait }
import ./main { play }
import ./zoo { inhaler, zoo_in_a_roll, zoo_trip, zoo_without_pupils }

with scenarios, test_tabs

test "a new trip tells its organizer what to do first, and a chaperone what to expect" {
  play(() => {
    trip = zoo_without_pupils()
    expect trip.open(trip.ann).is_visible("Get the trip ready")
    expect trip.open(trip.bo).is_visible("You have 0 pupils")
  })
}

test "a roll appears on a chaperone's phone, and they tick just their own pupils" {
  play(() => {
    trip = zoo_trip()
    trip.describe("Ava", inhaler)
    bo = trip.open(trip.bo)
    expect bo.texts(css(".mine h1, .mine .pupil-link"))
      == ["You have 3 pupils", "Ava", "Ben", "Cal"]
    expect bo.is_visible("Inhaler in her bag") and not bo.is_visible("Tick Ava")

    trip.ann.send(trip.call_roll(1, "Gate"))
    wait(2s)
    bo.click("Tick Ava")
    expect bo.is_visible("2 left. Tick each as you see them.")
    expect bo.title() == "(2) Zoo" and bo.texts(css(".to-do")) == ["2"]
    for name in ["Ben", "Cal"] { bo.click("Tick {name}") }
    expect bo.is_visible("All of yours are counted.") and bo.is_visible("3 of 4 counted")
    expect bo.title() == "Zoo"

    bo.click("Tick Ben")
    expect bo.texts(css(".mine .ticked strong")) == ["Ava", "Cal"]
    trip.ann.send(trip.end_roll_early(1))
    wait(2s)
    expect bo.title() == "Zoo" and not bo.is_visible("Tick Ben")
  })
}

test "with no signal, a tick isn't shown as counted, and goes back with a warning" {
  play(() => {
    trip = zoo_in_a_roll()
    cy = trip.open(trip.cy)
    cy.set_network(:offline)
    cy.click("Tick Dee")
    expect cy.is_checked("Tick Dee") and cy.is_visible("Sending…")
    expect cy.is_visible("0 of 4 counted") and not cy.is_visible("All of yours are counted.")
    wait(1m)
    expect not cy.is_checked("Tick Dee") and cy.has_text(css("body"), "The server can't be reached")
  })
}

test "a tick gets through a lost request, a lost reply or a repeat" {
  play(() => {
    trip = zoo_in_a_roll()
    cy = trip.open(trip.cy)
    cy.set_network(each(:lost_request(1), :lost_reply(1), :repeat(5s)))
    cy.click("Tick Dee")
    wait(20s)
    expect cy.is_visible("Ticked by you") and trip.roll().counted == 1
  })
}

test "a tick that's overtaken by a new roll isn't counted in it" {
  play(() => {
    trip = zoo_in_a_roll()
    cy = trip.open(trip.cy)
    cy.set_network(:late_request(1s))
    cy.click("Tick Dee")
    trip.ann.send(trip.call_roll(2, "Lunch"))
    wait(3s)
    expect cy.is_visible("Roll 1 has already ended.") and not cy.is_checked("Tick Dee")
  })
}

// ## Handovers

test "a group splits: two pupils are offered, and each is answered by itself" {
  play(() => {
    trip = zoo_trip()
    trip.describe("Ava", inhaler)
    (bo, cy) = (trip.open(trip.bo), trip.open(trip.cy))
    bo.click("Hand over Ava")
    bo.click("Offer")
    expect bo.is_visible("Choose the adult who is taking them.")
    for choice in ["To Cy", "Others are going too", "Also Cal", "Offer"] { bo.click(choice) }
    wait(2s)
    expect bo.is_visible("You have 3 pupils")
      and bo.count(css(".outgoing p", text: "Still with you until Cy accepts")) == 2
    expect cy.is_visible("You have 1 pupil") and cy.title() == "(2) Zoo"
    expect cy.texts(css(".incoming p")) == [
      "Ava is coming from Bo",
      "Look for: Red coat",
      "Inhaler in her bag",
      "Cal is coming from Bo",
    ]

    for press in ["Accept Ava", "Not yet"] { cy.click(press) }
    expect trip.pupil("Ava").adult.name == "Bo"
    for press in ["Accept Ava", "Yes, I have them", "Decline Cal"] { cy.click(press) }
    wait(2s)
    expect cy.texts(css(".pupil-link")) == ["Ava", "Dee"]
    expect bo.texts(css(".pupil-link")) == ["Ben", "Cal"] and bo.count(css(".outgoing")) == 0
  })
}

test "an offer can go to any other adult, with any of one's own pupils who is free" {
  play(() => {
    trip = zoo_trip()
    trip.bo.send(trip.offer("Ben", trip.ann))
    bo = trip.open(trip.bo)
    for press in ["Hand over Ava", "Others are going too"] { bo.click(press) }
    expect bo.texts(css(".choices span, .choices small")) == ["Ann", "has 0", "Cy", "has 1", "Cal"]
  })
}

test "an acceptance that's overtaken by a withdrawal is refused, and says who has the pupil" {
  play(() => {
    trip = zoo_trip()
    trip.bo.send(trip.offer("Ava", trip.cy))
    (bo, cy) = (trip.open(trip.bo), trip.open(trip.cy))
    cy.click("Accept Ava")
    cy.set_network(:late_request(1s))
    cy.click("Yes, I have them")
    bo.click("Withdraw the offer of Ava")
    wait(3s)
    expect cy.is_visible("That handover is no longer open. Ava is with Bo.")
    expect cy.is_visible("You have 1 pupil")
  })
}

test "an acceptance whose reply is lost isn't reported as refused" {
  play(() => {
    trip = zoo_trip()
    trip.bo.send(trip.offer("Ava", trip.cy))
    cy = trip.open(trip.cy)
    cy.set_network(:lost_reply(1))
    for press in ["Accept Ava", "Yes, I have them"] { cy.click(press) }
    wait(20s)
    expect cy.is_visible("You have 2 pupils") and not cy.has_text(css("body"), "no longer open")
  })
}

test "if an offer is withdrawn while the receiver is being asked, the question goes and they're told" {
  play(() => {
    trip = zoo_trip()
    trip.bo.send(trip.offer("Ava", trip.cy))
    cy = trip.open(trip.cy)
    cy.click("Accept Ava")
    trip.bo.send(trip.withdraw("Ava"))
    wait(2s)
    expect not cy.is_visible("Yes, I have them")
    expect cy.is_visible("This page changed before you could answer “Can you see Ava?”")
  })
}

test "during a roll an offer goes below the boxes, and the newcomer still has to be ticked" {
  play(() => {
    trip = zoo_in_a_roll()
    trip.cy.send(trip.tick("Dee"))
    trip.bo.send(trip.offer("Ava", trip.cy))
    cy = trip.open(trip.cy)
    expect cy.texts(css("h1, .mine strong, .incoming a"))
      == ["You have 1 pupil 1 coming", "Dee", "Ava"]
    for press in ["Accept Ava", "Yes, I have them"] { cy.click(press) }
    expect cy.is_visible("1 left. Tick each as you see them.")
  })
}

test "once a roll ends, an offer goes above the pupils, and is all that the tab's title counts" {
  play(() => {
    trip = zoo_in_a_roll()
    trip.bo.send(trip.tick("Ava"))
    trip.cy.send(trip.offer("Dee", trip.bo))
    (bo, history) = (trip.open(trip.bo), trip.open(trip.bo, "/history"))
    expect bo.title() == "(3) Zoo" and history.title() == "(3) Zoo"
    expect bo.texts(css("h1, .mine strong, .incoming a"))
      == ["You have 3 pupils 1 coming", "Ava", "Ben", "Cal", "Dee"]

    trip.ann.send(trip.end_roll_early(1))
    wait(2s)
    expect bo.title() == "(1) Zoo" and history.title() == "(1) Zoo"
    expect bo.texts(css(".mine hgroup > *, .pupil-link"))
      == ["Dee", "You have 3 pupils", "2 of yours weren't counted.", "Ava", "Ben", "Cal"]
  })
}

test "a pupil who has been seen, and offered to someone else, is still their adult's to tick" {
  play(() => {
    trip = zoo_in_a_roll()
    trip.cy.send(trip.offer("Dee", trip.bo))
    trip.cy.send(trip.report("Dee"))
    cy = trip.open(trip.cy)
    expect cy.is_visible("1 left. Tick each as you see them.") and cy.title() == "(1) Zoo"
    expect not cy.is_checked("Tick Dee")
  })
}

test "a pupil who arrives already ticked shows who ticked them" {
  play(() => {
    trip = zoo_in_a_roll()
    trip.cy.send(trip.tick("Dee"))
    trip.cy.send(trip.offer("Dee", trip.bo))
    trip.bo.send(trip.accept("Dee"))
    bo = trip.open(trip.bo)
    expect bo.is_checked("Tick Dee") and bo.is_visible("Ticked by Cy")
  })
}
