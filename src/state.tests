// These tests break each rule in `State.rules` on purpose. The mutations never do, so nothing else
// would notice if a rule were weakened or removed. The same works for a rule that you add.

const friday = time.Date.parse("2027-03-05") else panic("that's a date")

// Ann organizes a trip to the zoo, with Bo and Cy as chaperones.
fn sample_state() -> State {
  var db = State {}
  db.trips.insert("zoo", Trip { name: "Zoo", date: friday })
  db.adults.insert(("zoo", "ann"), Adult { role: :organizer })
  for id in ["bo", "cy"] { db.adults.insert(("zoo", id), Adult { role: :chaperone }) }
  db
}

// Returns whether the rules let `user_id` make this edit.
fn is_allowed(user_id: Str, role: Int = 0, make_edit: fn(edit State)) -> Bool {
  before = sample_state()
  var after = copy before, tx = saved_state.fake_tx(user_id, Moment.epoch(), role)
  make_edit(edit after)
  saved_state.run_rules(before, after, edit tx)
  tx.broken_rule is none  // It's an Error, whose text() is the rule's message, or else its name.
}

test "only staff can set someone else's name" {
  expect is_allowed("ann", current => current.names.put("ann", "Ann"))
  expect not is_allowed("bo", current => current.names.put("ann", "Ann"))
  expect is_allowed("bo", Role.staff.rank(), current => current.names.put("ann", "Ann"))
}

test "only an organizer changes a trip" {
  renamed = Trip { name: "Farm", date: friday }
  expect is_allowed("ann", db => db.trips.put("zoo", renamed))
  expect not is_allowed(each("bo", "mal", ""), db => db.trips.put("zoo", renamed))
}

test "only an organizer lets an adult in or gives a role" {
  expect is_allowed("ann", db => db.adults.put(("zoo", "di"), Adult { role: :chaperone }))
  expect is_allowed("cy", db => db.adults.put(("zoo", "cy"), Adult {
    role: :chaperone,
    phone: "1",
  }))

  expect is_allowed("cy", db => db.adults.remove(("zoo", "cy")))
  expect not is_allowed(each("bo", "di"), db => db.adults.put(("zoo", "di"), Adult {
    role: :chaperone,
  }))

  expect not is_allowed("bo", db => db.adults.put(("zoo", "bo"), Adult { role: :organizer }))
  expect not is_allowed("bo", db => db.adults.remove(("zoo", "cy")))
}

test "an organizer can't leave, or step down by themselves" {
  expect not is_allowed("ann", db => db.adults.remove(("zoo", "ann")))
  expect not is_allowed("ann", db => db.adults.put(("zoo", "ann"), Adult { role: :chaperone }))
}
