// These tests break each rule in `State.rules` on purpose. The mutations never do, so nothing else
// would notice if a rule were weakened or removed. The same works for a rule that you add.

const friday = time.Date.parse("2027-03-05") else panic("that's a date")

// Ann organizes a trip to the zoo, with Bo, Cy and Ed as chaperones. Bo has Ava and Ben, and has
// offered Ben to Cy.
fn sample_state() -> State {
  var db = State {}
  db.trips.insert("zoo", Trip { name: "Zoo", date: friday })
  db.adults.insert(("zoo", "ann"), Adult { role: :organizer })
  for id in ["bo", "cy", "ed"] { db.adults.insert(("zoo", id), Adult { role: :chaperone }) }
  db.pupils.insert(("zoo", "ava"), Pupil { adult_id: "bo" })
  db.pupils.insert(("zoo", "ben"), offered("bo", "cy"))
  db
}

fn offered(adult_id: Str, receiver_id: Str) -> Pupil {
  Pupil { adult_id, handover: Handover { id: "1", receiver_id, offered_at: Moment.epoch() } }
}

fn give(edit db: State, pupil_id: Str, adult_id: Str) {
  db.pupils.put(("zoo", pupil_id), Pupil { adult_id })
}

// Returns whether the rules let `user_id` make this edit.
fn is_allowed(user_id: Str, role: Int = 0, make_edit: fn(edit State)) -> Bool {
  before = sample_state()
  var after = copy before, tx = saved_state.fake_tx(user_id, Moment.epoch(), role)
  make_edit(edit after)
  saved_state.run_rules(before, after, edit tx)
  tx.broken_rule is none  // It's an Error, whose text() is the rule's message, or else its name.
}

test "only staff can set someone else's name" {
  expect is_allowed("ann", db => db.names.put("ann", "Ann"))
  expect not is_allowed("bo", db => db.names.put("ann", "Ann"))
  expect is_allowed("bo", Role.staff.rank(), db => db.names.put("ann", "Ann"))
}

test "only an organizer changes a trip" {
  renamed = Trip { name: "Farm", date: friday }
  expect is_allowed("ann", db => db.trips.put("zoo", renamed))
  expect not is_allowed(each("bo", "mal", ""), db => db.trips.put("zoo", renamed))
}

test "only an organizer lets an adult in or gives a role" {
  expect is_allowed("ann", db => db.adults.put(("zoo", "di"), Adult { role: :chaperone }))
  expect is_allowed("cy", db => db.adults.put(("zoo", "cy"), Adult {
    role: :chaperone,
    phone: "1",
  }))

  expect is_allowed("ed", db => db.adults.remove(("zoo", "ed")))
  expect not is_allowed(each("bo", "di"), db => db.adults.put(("zoo", "di"), Adult {
    role: :chaperone,
  }))

  expect not is_allowed("bo", db => db.adults.put(("zoo", "bo"), Adult { role: :organizer }))
  expect not is_allowed("bo", db => db.adults.remove(("zoo", "ed")))
}

test "an organizer can't leave, or step down by themselves" {
  expect not is_allowed("ann", db => db.adults.remove(("zoo", "ann")))
  expect not is_allowed("ann", db => db.adults.put(("zoo", "ann"), Adult { role: :chaperone }))
}

test "only an organizer changes the list of pupils" {
  user_id = each("ann", "bo", "mal")
  profile = Private("zoo", Profile { name: "Ava" })
  expect is_allowed(user_id, db => give(edit db, "cal", "bo")) == (user_id == "ann")
  expect is_allowed(user_id, db => db.pupils.remove(("zoo", "ava"))) == (user_id == "ann")
  expect is_allowed(user_id, db => db.profiles.put(("zoo", "ava"), profile)) == (user_id == "ann")
}

test "a pupil's adult changes only when the receiver accepts an open handover" {
  (user_id, pupil_id, new_adult) =
    (each("ann", "bo", "cy", "ed", ""), each("ava", "ben"), each("ann", "cy", "ed"))
  is_acceptance = user_id == "cy" and pupil_id == "ben" and new_adult == "cy"
  expect is_allowed(user_id, db => give(edit db, pupil_id, new_adult)) == is_acceptance
}

test "only the adults concerned open or end a handover" {
  user_id = each("ann", "bo", "cy", "ed")
  may_offer = user_id is "ann" | "bo"
  expect is_allowed(user_id, db => db.pupils.put(("zoo", each("ava", "ben")), offered("bo", "ed")))
    == may_offer
  expect is_allowed(user_id, db => give(edit db, "ben", "bo")) == (user_id != "ed")
}

test "a pupil is only given or offered to an adult on the trip" {
  expect not is_allowed("ann", db => give(edit db, "cal", "mal"))
  expect not is_allowed("ann", db => db.pupils.put(("zoo", "ava"), offered("bo", "mal")))
}

test "an adult with pupils stays on the trip" {
  expect is_allowed("ann", db => db.adults.remove(("zoo", "ed")))
  expect not is_allowed("ann", db => db.adults.remove(("zoo", each("bo", "cy"))))
}
