import test_tabs { BrowserTab, css }
import server/scenarios { wait }
import ./account { joined }
import ./main { play }
import ./zoo { let_in, three_lines, zoo_at_the_gate, zoo_in_a_roll, zoo_trip, zoo_without_pupils }

with scenarios, test_tabs

test "an organizer pastes a list, mends a mistake in it, and gives it to a chaperone" {
  play(() => {
    trip = zoo_without_pupils()
    ann = trip.open(trip.ann, "/pupils")
    expect ann.is_visible("No pupils have been listed yet.")
    ann.click("Add pupils")
    ann.type("Names, one on each line", "Sam\nAva\nSam")
    ann.type("Give them to", "Cy (has 0)")
    ann.click("Add to the list")
    expect ann.is_visible("Two pupils would be called Sam. Add an initial to tell them apart.")
    ann.type("Names, one on each line", "Sam T\nAva\nSam B")
    ann.click("Add to the list")
    expect ann.is_visible("3 on the list")
    expect ann.texts(css("td a")) == ["Ava", "Sam B", "Sam T"]
    expect trip.who_has_whom() == "Ava: Cy, Sam B: Cy, Sam T: Cy"
  })
}

test "a chaperone looks up who has a pupil" {
  play(() => {
    trip = zoo_in_a_roll()
    trip.bo.send(trip.tick("Ben"))
    trip.bo.send(trip.offer("Ben", trip.ann))
    wait(3m)
    cy = trip.open(trip.cy, "/pupils")
    expect not cy.is_visible("Add pupils")
    cy.type("Find a pupil", "ben")
    wait(1s)
    expect cy.texts(css("tbody td")) == ["Ben", "Bo offered to Ann", "Seen by Bo, 3 minutes ago"]
  })
}

test "a chaperone who finds a stray child says so, and the child's own adult sees that" {
  play(() => {
    trip = zoo_in_a_roll()
    for is_ticked in [true, false] { trip.bo.send(trip.tick("Ava", is_ticked)) }
    trip.bo.send(trip.tick("Ben"))
    (bo, cy) = (trip.open(trip.bo), trip.open(trip.cy, "/pupils/{trip.pupil("Ava").id}"))
    expect not cy.is_visible("Hand over") and not cy.is_visible("Edit") and cy.is_visible("Call Bo")
    cy.click("I see them now")
    wait(2s)
    expect bo.is_visible("Seen by Cy, now")
    expect cy.texts(css(".whereabouts h2, .whereabouts p"))
      == ["With Bo", "Seen by you, now", "Not counted in roll 1"]
    expect cy.texts(css(".timeline p")) == [
      "Cy saw Ava",
      "Bo took back Ava's tick in roll 1",
      "Bo ticked Ava in roll 1",
      "Ann listed Ava with Bo",
    ]
  })
}

test "an organizer takes over a pupil whose adult's phone is flat" {
  play(() => {
    trip = zoo_in_a_roll()
    trip.cy.send(trip.tick("Dee"))
    ann = trip.open(trip.ann, "/pupils/{trip.pupil("Dee").id}")
    for press in ["Hand over", "To Ann", "Offer"] { ann.click(press) }
    expect ann.is_visible("With Cy")
    for press in ["Accept Dee", "Yes, I have them"] { ann.click(press) }
    expect ann.is_visible("With you") and ann.is_visible("Ticked in roll 1 by Cy")
  })
}

test "a pupil's page lets an organizer withdraw their offer, but not another chaperone" {
  play(() => {
    trip = zoo_trip()
    trip.ann.send(trip.offer("Ava", let_in(trip.ann.client, trip.id, joined("Di"))))
    page: Text = "/pupils/{trip.pupil("Ava").id}"
    (ann, cy) = (trip.open(trip.ann, page), trip.open(trip.cy, page))
    expect cy.is_visible("Still with Bo until Di accepts")
    expect not cy.is_visible("Withdraw the offer of Ava")
    ann.click("Withdraw the offer of Ava")
    expect ann.is_visible("With Bo") and trip.pupil("Ava").handover is none
  })
}

test "an organizer writes a pupil's notes, and later takes them off the list" {
  play(() => {
    trip = zoo_trip()
    ann = trip.open(trip.ann, "/pupils/{trip.pupil("Ben").id}")
    for press in ["Edit", "Name and notes"] { ann.click(press) }
    ann.type("What to look for", "Green cap")
    ann.type("Care note", "No nuts")
    ann.click("Save")
    expect ann.texts(css("main hgroup > *, .care-note")) == ["Ben", "Green cap", "No nuts"]

    for press in ["Edit", "Take off the list"] { ann.click(press) }
    ann.type("Reason, which every adult can read", "Went home")
    ann.click("Take off")
    expect ann.is_visible("This pupil isn't on the list")
      and ann.is_visible("Ann took Ben off the list: Went home")
    ann.visit("/")
    expect ann.is_visible("3 pupils, 3 adults")
  })
}

test "an organizer pastes who may collect the class, and mends a mistake in it" {
  play(() => {
    trip = zoo_trip()
    expect not trip.open(trip.bo, "/pupils").is_visible("Who may collect")
    ann = trip.open(trip.ann, "/pupils")
    ann.click("Who may collect")
    ann.type("Pupils and their collectors", "Cal: Lee Wu\n\nZed: Kim Wu")
    ann.click("Save")
    expect ann.is_visible("Line 3: Nobody on the list is called Zed.")
    ann.type("Pupils and their collectors", three_lines)
    ann.click("Save")
    expect ann.is_visible("Collectors saved")
    for (name, line) in [
      ("Ava", "May go home with Sam Reed, or with Jo Reed"),
      ("Ben", "May go home alone"),
      ("Cal", "Nobody is named to collect Cal."),
      ("Dee", "May go home with Pat Fox, or alone"),
    ] {
      ann.visit("/trips/{trip.id}/pupils/{trip.pupil(name).id}")
      expect ann.texts(css(".ways-home")) == [line]
    }
  })
}

test "an organizer edits a pupil's entries, which another chaperone sees only when offered them" {
  play(() => {
    trip = zoo_at_the_gate()
    page: Text = "/pupils/{trip.pupil("Ava").id}"
    (ann, cy, field) =
      (trip.open(trip.ann, page), trip.open(trip.cy, page), "Collectors, one on each line")
    for press in ["Edit", "Who may collect"] { ann.click(press) }
    expect ann.value(field) == "Sam Reed\nJo Reed"
    ann.type(field, "A\nB\nC\nD\nE\nF\nG")
    ann.click("Save")
    expect ann.is_visible("A pupil can have up to six entries.")
    ann.type(field, " Jo Reed\n\nAlone")
    ann.click("Save")
    expect ann.is_visible("May go home with Jo Reed, or alone") and not ann.is_visible(field)

    wait(2s)
    expect cy.is_visible("Ann changed who may collect Ava") and cy.count(css(".ways-home")) == 0
    trip.bo.send(trip.offer("Ava", trip.cy))
    wait(2s)
    expect cy.is_visible("May go home with Jo Reed, or alone")
  })
}

fn tap_beside_the_dialog(tab: BrowserTab) {
  tab.point_at(css("dialog"), -10.0, -10.0)
  tab.pointer_down()
  tab.pointer_up()
}

test "a tap beside a form, as to put a phone's keyboard away, loses nothing that was typed" {
  play(() => {
    trip = zoo_trip()
    (list, ben): (Text, Text) =
      ("/trips/{trip.id}/pupils", "/trips/{trip.id}/pupils/{trip.pupil("Ben").id}")
    forms: List<(Text, List<Text>, Text)> = [
      (list, ["Add pupils"], "Names, one on each line"),
      (ben, ["Edit", "Name and notes"], "Care note"),
      (list, ["Who may collect"], "Pupils and their collectors"),
      (ben, ["Edit", "Who may collect"], "Collectors, one on each line"),
      (ben, ["Edit", "Take off the list"], "Reason, which every adult can read"),
      ("/trips/{trip.id}", ["Call a roll"], "Where are you? (optional)"),
      ("/", ["New trip"], "Trip name"),
    ]

    for (address, presses, field) in forms {
      ann = trip.ann.client.open_tab(address)
      for press in presses { ann.click(press) }
      ann.type(field, "Typed")
      tap_beside_the_dialog(ann)
      expect ann.is_visible(field) and ann.value(field) == "Typed"
      ann.click("Cancel")
      expect not ann.is_visible(field)
      ann.close()
    }
  })
}
