// These tests break each rule in `State.rules` on purpose. The mutations never do, so nothing else
// would notice if a rule were weakened or removed. The same works for a rule that you add.

const friday = time.Date.parse("2027-03-05") else panic("that's a date")

// Ann organizes a trip to the zoo, with Bo, Cy and Ed as chaperones. Bo has Ava and Ben, and has
// offered Ben to Cy.
fn sample_state() -> State {
  var db = State {}
  db.trips.insert("zoo", Trip { name: "Zoo", date: friday, join_code: "code" })
  db.adults.insert(("zoo", "ann"), Adult { role: :organizer })
  for id in ["bo", "cy", "ed"] { db.adults.insert(("zoo", id), Adult { role: :chaperone }) }
  db.pupils.insert(("zoo", "ava"), Pupil { adult_id: "bo" })
  db.pupils.insert(("zoo", "ben"), offered("bo", "cy"))
  db
}

fn offered(adult_id: Str, receiver_id: Str) -> Pupil {
  Pupil { adult_id, handover: Handover { id: "1", receiver_id, offered_at: Moment.epoch() } }
}

fn give(edit db: State, pupil_id: Str, adult_id: Str) {
  db.pupils.put(("zoo", pupil_id), Pupil { adult_id })
}

fn record(edit db: State, adult_id: Str, pupil_id: Str, take event: Event) {
  db.log.insert(("zoo", "new {db.log.size()}"), Entry {
    pupil_id,
    adult_id,
    at: Moment.epoch(),
    event,
  })
}

fn take_off(edit db: State, user_id: Str, pupil_id: Str) {
  db.pupils.remove(("zoo", pupil_id))
  record(edit db, user_id, pupil_id, :taken_off("Off sick"))
}

// Returns whether the rules let `user_id` make this edit.
fn is_allowed(user_id: Str, role: Int = 0, make_edit: fn(edit State)) -> Bool {
  is_allowed_from(sample_state(), user_id, role, make_edit)
}

fn is_allowed_from(before: State, user_id: Str, role: Int = 0, make_edit: fn(edit State)) -> Bool {
  broken_rule(before, user_id, role, make_edit) is none
}

// Returns the name of the first rule that refuses an edit. Use it where a later one would too.
fn broken_rule(before: State, user_id: Str, role: Int = 0, make_edit: fn(edit State)) -> Text? {
  var after = copy before, tx = saved_state.fake_tx(user_id, Moment.epoch(), role)
  make_edit(edit after)
  saved_state.run_rules(before, after, edit tx)
  tx.broken_rule.map(error => Text("{error}"))
}

test "only staff can set someone else's name" {
  expect is_allowed("ann", db => db.names.put("ann", "Ann"))
  expect not is_allowed("bo", db => db.names.put("ann", "Ann"))
  expect is_allowed("bo", Role.staff.rank(), db => db.names.put("ann", "Ann"))
}

test "no user changes who may start trips" {
  (user_id, role) = (each("ann", "mal", ""), each(Role.member, Role.admin))
  expect is_allowed(user_id, role.rank(), db => { db.allow_list = :anyone }) == (user_id == "")
}

test "only someone whom the school allows starts a trip" {
  var before = sample_state()
  (is_open, role) = (each(false, true), each(Role.member, Role.staff, Role.admin))
  if is_open { before.allow_list = :anyone }
  is_saved = is_allowed_from(before, "ann", role.rank(), db => {
    db.trips.insert("farm", Trip { name: "Farm", date: friday, join_code: "other" })
    db.adults.insert(("farm", "ann"), Adult { role: :organizer })
  })

  expect is_saved == (is_open or role is not :member)
}

test "only an organizer changes a trip" {
  renamed = Trip { name: "Farm", date: friday, join_code: "code" }
  expect is_allowed("ann", db => db.trips.put("zoo", renamed))
  expect not is_allowed(each("bo", "mal", ""), db => db.trips.put("zoo", renamed))
}

test "a deleted trip leaves no rows behind" {
  expect not is_allowed("ann", db => db.trips.remove("zoo"))

  var before = during_a_roll()
  set_roll(edit before, 2, :incomplete(Moment.epoch(), ["ava"]))
  before.requests.put(("zoo", "di"), JoinRequest { email: "di@example.com", phone: "" })
  before.profiles.put(("zoo", "ava"), Private("zoo", Profile { name: "Ava" }))
  before.sign_outs.put(("zoo", "cal"), sign_out_by("bo"))
  kept = each(
    "nothing",
    "requests",
    "adults",
    "pupils",
    "sign_outs",
    "profiles",
    "rolls",
    "ticks",
    "log",
  )
  is_saved = is_allowed_from(before, "ann", db => {
    db.trips.remove("zoo")
    if kept != "requests" { _ = db.requests.remove_range(:under("zoo")) }
    if kept != "adults" { _ = db.adults.remove_range(:under("zoo")) }
    if kept != "pupils" { _ = db.pupils.remove_range(:under("zoo")) }
    if kept != "sign_outs" { _ = db.sign_outs.remove_range(:under("zoo")) }
    if kept != "profiles" { _ = db.profiles.remove_range(:under("zoo")) }
    if kept != "rolls" { _ = db.rolls.remove_range(:under("zoo")) }
    if kept != "ticks" { _ = db.ticks.remove_range(:under("zoo")) }
    if kept != "log" { _ = db.log.remove_range(:under("zoo")) }
  })

  expect is_saved == (kept == "nothing")
}

test "nobody asks to join in someone else's name" {
  (user_id, request) =
    (each("ann", "di", "mal"), JoinRequest { email: "di@example.com", phone: "" })
  expect is_allowed(user_id, db => db.requests.put(("zoo", "di"), request)) == (user_id == "di")
}

test "only an organizer lets an adult in or gives a role" {
  expect is_allowed("ann", db => db.adults.put(("zoo", "di"), Adult { role: :chaperone }))
  expect is_allowed("cy", db => db.adults.put(("zoo", "cy"), Adult {
    role: :chaperone,
    phone: "1",
  }))

  expect is_allowed("ed", db => db.adults.remove(("zoo", "ed")))
  expect not is_allowed(each("bo", "di"), db => db.adults.put(("zoo", "di"), Adult {
    role: :chaperone,
  }))

  expect not is_allowed("bo", db => db.adults.put(("zoo", "bo"), Adult { role: :organizer }))
  expect not is_allowed("bo", db => db.adults.remove(("zoo", "ed")))
}

test "an organizer can't leave, or step down by themselves" {
  expect not is_allowed("ann", db => db.adults.remove(("zoo", "ann")))
  expect not is_allowed("ann", db => db.adults.put(("zoo", "ann"), Adult { role: :chaperone }))
}

test "only an organizer changes the list of pupils" {
  user_id = each("ann", "bo", "mal")
  profile = Private("zoo", Profile { name: "Ava" })
  expect is_allowed(user_id, db => give(edit db, "cal", "bo")) == (user_id == "ann")
  expect is_allowed(user_id, db => take_off(edit db, user_id, "ava")) == (user_id == "ann")
  expect is_allowed(user_id, db => db.profiles.put(("zoo", "ava"), profile)) == (user_id == "ann")
}

test "a pupil's notes go when they're taken off the list" {
  left = Profile {
    name: "Ava",
    description: each("", "Red coat"),
    care_note: each("", "No nuts"),
    collectors: if each(false, true) { [:alone] } else { [] },
  }

  is_saved = is_allowed("ann", db => {
    take_off(edit db, "ann", "ava")
    set_profile(edit db, "ava", left)
  })

  expect is_saved == (left == Profile { name: "Ava" })
}

test "a pupil's adult changes only when the receiver accepts an open handover" {
  (user_id, pupil_id, new_adult) =
    (each("ann", "bo", "cy", "ed", ""), each("ava", "ben"), each("ann", "cy", "ed"))
  is_acceptance = user_id == "cy" and pupil_id == "ben" and new_adult == "cy"
  broken = broken_rule(sample_state(), user_id, db => {
    give(edit db, pupil_id, new_adult)
    record(edit db, user_id, pupil_id, :accepted("bo"))
  })

  if is_acceptance {
    expect broken is none
  } else {
    expect broken == "a pupil's adult changes only when the receiver accepts an open handover"
  }
}

test "only the adults concerned open or end a handover" {
  user_id = each("ann", "bo", "cy", "ed")
  may_offer = user_id is "ann" | "bo"
  expect is_allowed(user_id, db => db.pupils.put(("zoo", each("ava", "ben")), offered("bo", "ed")))
    == may_offer
  expect is_allowed(user_id, db => give(edit db, "ben", "bo")) == (user_id != "ed")
}

test "a pupil is only given or offered to an adult on the trip" {
  expect not is_allowed("ann", db => give(edit db, "cal", "mal"))
  expect not is_allowed("ann", db => db.pupils.put(("zoo", "ava"), offered("bo", "mal")))
}

test "an adult with pupils stays on the trip" {
  expect is_allowed("ann", db => db.adults.remove(("zoo", "ed")))
  expect not is_allowed("ann", db => db.adults.remove(("zoo", each("bo", "cy"))))
}

// ## Rolls

// Both pupils were ticked in roll 1. Roll 2 is open, and so far only Ben has been ticked.
fn during_a_roll() -> State {
  var db = sample_state()
  set_roll(edit db, 1, :complete(Moment.epoch()))
  for pupil_id in ["ava", "ben"] { tick(edit db, 1, pupil_id, "bo") }
  set_roll(edit db, 2, :open)
  tick(edit db, 2, "ben", "bo")
  db.log.insert(("zoo", "1"), Entry {
    pupil_id: "ben",
    adult_id: "bo",
    at: Moment.epoch(),
    event: :ticked(2),
  })

  db
}

fn set_roll(edit db: State, number: Int, status: RollStatus) {
  db.rolls.put(("zoo", number), Roll { place: "", called_by: "ann", began: Moment.epoch(), status })
}

fn tick(edit db: State, number: Int, pupil_id: Str, adult_id: Str) {
  db.ticks.put(("zoo", number, pupil_id), Tick { adult_id, at: Moment.epoch() })
}

fn untick(edit db: State, user_id: Str, number: Int, pupil_id: Str) {
  db.ticks.remove(("zoo", number, pupil_id))
  record(edit db, user_id, pupil_id, :unticked(number))
}

test "only an organizer calls or ends a roll" {
  user_id = each("ann", "bo", "mal")
  given_up = RollStatus.incomplete(Moment.epoch(), ["ava"])
  expect is_allowed(user_id, db => set_roll(edit db, 1, :open)) == (user_id == "ann")
  expect is_allowed_from(during_a_roll(), user_id, db => set_roll(edit db, 2, given_up))
    == (user_id == "ann")
}

test "a roll begins open, at the moment that it's called, in its caller's name" {
  (called_by, began) = (each("ann", "bo"), Moment.epoch() + each(-1h, 0s, 1h))
  roll = Roll { place: "Gate", called_by, began }
  expect is_allowed("ann", db => db.rolls.put(("zoo", 1), roll))
    == (called_by == "ann" and began == Moment.epoch())
  given_up = RollStatus.incomplete(Moment.epoch(), ["ava", "ben"])
  expect not is_allowed("ann", db => set_roll(edit db, 1, given_up))
}

test "an open roll's start is never rewritten or removed" {
  var before = during_a_roll()
  if each(true, false) { before.ticks.remove(("zoo", 2, "ben")) }
  roll = before.rolls.get(("zoo", 2)) else panic("it's open")
  for rewritten in [
    Roll { ..roll, began: roll.began + 1h },
    Roll { ..roll, began: roll.began - 1h },
    Roll { ..roll, called_by: "bo" },
    Roll { ..roll, caller_name: "Bo" },
    Roll { ..roll, place: "Lunch" },
  ] {
    expect not is_allowed_from(before, "ann", db => db.rolls.put(("zoo", 2), rewritten))
  }

  expect not is_allowed_from(before, "ann", db => db.rolls.remove(("zoo", 2)))
}

test "rolls are numbered in turn" {
  number = each(-1, 0, 1, 2)
  expect is_allowed("ann", db => set_roll(edit db, number, :open)) == (number == 1)
}

test "a roll begins with nobody ticked" {
  var before = sample_state()
  tick(edit before, 1, "ava", "bo")
  expect not is_allowed_from(before, "ann", db => set_roll(edit db, 1, :open))
}

// Other rules refuse these changes too, but only this one and the next are run on a release's
// stored rows.
test "a tick belongs to a roll" {
  before = during_a_roll()
  var stray = copy before, orphaned = copy before
  tick(edit stray, 3, "ava", "bo")
  orphaned.rolls.remove(("zoo", 2))
  for after in [stray, orphaned] { expect not rules.ticks_have_their_roll(before, after) }
}

test "nobody is both missed and ticked" {
  before = during_a_roll()
  var misrecorded = copy before, ended = copy before
  set_roll(edit misrecorded, 2, :incomplete(Moment.epoch(), ["ben"]))
  expect not rules.missed_pupils_have_no_tick(before, misrecorded)

  set_roll(edit ended, 2, :incomplete(Moment.epoch(), ["ava"]))
  var ticked_late = copy ended
  tick(edit ticked_late, 2, "ava", "bo")
  expect not rules.missed_pupils_have_no_tick(ended, ticked_late)
}

test "a pupil is ticked only during the roll, by whoever has them" {
  (user_id, named) = (each("ann", "bo", "cy"), each("ann", "bo", "cy"))
  is_saved = is_allowed_from(during_a_roll(), user_id, db => {
    tick(edit db, 2, "ava", named)
    record(edit db, user_id, "ava", :ticked(2))
  })

  expect is_saved == (user_id == "bo" and named == "bo")
  expect broken_rule(during_a_roll(), "bo", db => tick(edit db, 3, "ava", "bo"))
    == "a pupil is ticked only during the roll, by whoever has them"
}

test "a tick is taken back only by its maker or the pupil's adult" {
  var before = during_a_roll()
  give(edit before, "ben", "cy")
  user_id = each("ann", "bo", "cy", "ed", "")
  expect is_allowed_from(before, user_id, db => untick(edit db, user_id, 2, "ben"))
    == (user_id is "bo" | "cy")
  expect not is_allowed_from(before, "cy", db => tick(edit db, 2, "ben", "cy"))

  // Here Ben has only been offered to Cy.
  expect not is_allowed_from(during_a_roll(), "cy", db => untick(edit db, "cy", 2, "ben"))
}

test "a roll is complete only when every pupil has been ticked" {
  var before = during_a_roll()
  expect not is_allowed_from(before, "ann", db => set_roll(edit db, 2, :complete(Moment.epoch())))
  tick(edit before, 2, "ava", "bo")
  expect is_allowed_from(before, "ann", db => set_roll(edit db, 2, :complete(Moment.epoch())))
}

test "an incomplete roll records exactly the pupils who had no tick" {
  var before = during_a_roll()
  is_ava_ticked = each(false, true)
  if is_ava_ticked { tick(edit before, 2, "ava", "bo") }
  names = each("ava", "", "ben", "ava ben", "ava ava", "ava nobody")
  status = RollStatus.incomplete(Moment.epoch(), names.words().map(it => Text(it)))
  expect is_allowed_from(before, "ann", db => set_roll(edit db, 2, status))
    == (names == "ava" and not is_ava_ticked)
}

test "nobody is taken off the list during a roll or a handover" {
  expect not is_allowed_from(during_a_roll(), "ann", db => take_off(edit db, "ann", "ava"))
  expect not is_allowed("ann", db => take_off(edit db, "ann", "ben"))
}

fn set_profile(edit db: State, pupil_id: Str, profile: Profile) {
  db.profiles.put(("zoo", pupil_id), Private("zoo", profile))
}

fn record_renaming(edit db: State, pupil_id: Str, old_name: PupilName, new_name: PupilName) {
  record(edit db, "ann", pupil_id, :renamed(Private("zoo", Renaming { old_name, new_name })))
}

fn rename_ava(edit db: State) {
  set_profile(edit db, "ava", Profile { name: "Eve" })
  record_renaming(edit db, "ava", "Ava", "Eve")
}

test "no pupil's name changes once a roll has been called" {
  has_rolls = each(false, true)
  var before = if has_rolls { during_a_roll() } else { sample_state() }
  set_profile(edit before, "ava", Profile { name: "Ava" })
  noted = Profile { name: "Ava", care_note: "No nuts" }
  expect is_allowed_from(before, "ann", db => set_profile(edit db, "ava", noted))
  expect is_allowed_from(before, "ann", db => rename_ava(edit db)) != has_rolls
}

test "no pupil's name changes once they've been offered, seen or signed out" {
  var before = sample_state()
  set_profile(edit before, "ava", Profile { name: "Ava" })
  pupil_id = each("ava", "ben")
  event = each(Event.listed("bo"), Event.offered("cy"), Event.spotted, Event.signed_out(:alone))
  record(edit before, "bo", pupil_id, event)
  expect is_allowed_from(before, "ann", db => rename_ava(edit db))
    == (pupil_id == "ben" or event is :listed(_))
}

test "each rename is logged, with the right pupil and both names" {
  var before = sample_state()
  set_profile(edit before, "ava", Profile { name: "Ava" })
  expect broken_rule(before, "ann", db => set_profile(edit db, "ava", Profile { name: "Eve" }))
    == "each rename is logged"

  names: List<PupilName> = ["Ava", "Eve"]
  (pupil_id, saved, from, to) = (each("ava", "ben"), each(0, 1), each(0, 1), each(0, 1))
  is_saved = is_allowed_from(before, "ann", db => {
    set_profile(edit db, "ava", Profile { name: names[saved] })
    record_renaming(edit db, pupil_id, names[from], names[to])
  })

  expect is_saved == (pupil_id == "ava" and (saved, from, to) == (1, 0, 1))
}

test "a pupil who has been taken off the list keeps their name" {
  var before = sample_state()
  set_profile(edit before, "ava", Profile { name: "Ava" })
  take_off(edit before, "ann", "ava")
  expect not is_allowed_from(before, "ann", db => rename_ava(edit db))
}

test "ended rolls and the log never change" {
  before = during_a_roll()
  expect is_allowed_from(before, "bo", db => untick(edit db, "bo", 2, "ben"))
  expect not is_allowed_from(before, "bo", db => untick(edit db, "bo", 1, "ben"))
  expect not is_allowed_from(before, "ann", db => db.rolls.remove(("zoo", 1)))
  expect not is_allowed_from(before, "ann", db => db.log.remove(("zoo", "1")))
}

// ## The log

test "a log entry is in its maker's name" {
  (user_id, adult_id, at) =
    (each("ann", "bo", "mal"), each("bo", "mal"), Moment.epoch() + each(0s, -1h))
  entry = Entry { pupil_id: "ava", adult_id, at, event: :spotted }
  expect is_allowed(user_id, db => db.log.insert(("zoo", "1"), entry))
    == (user_id == "bo" and adult_id == "bo" and at == Moment.epoch())
}

test "a pupil who is accepted moves, and one who is declined stays" {
  (new_adult, event) =
    (each("bo", "cy"), each(Event.accepted("bo"), Event.accepted("ed"), Event.declined))
  is_saved = is_allowed("cy", db => {
    give(edit db, "ben", new_adult)
    record(edit db, "cy", "ben", event)
  })

  expect is_saved
    == (event == if new_adult == "cy" { Event.accepted("bo") } else { Event.declined })
}

test "a chaperone who declines a pupil isn't logged as withdrawing the offer" {
  user_id = each("ann", "bo", "cy")
  is_saved = is_allowed(user_id, db => {
    give(edit db, "ben", "bo")
    record(edit db, user_id, "ben", :withdrawn)
  })

  expect is_saved == (user_id != "cy")
}

test "nothing is logged that didn't happen" {
  (user_id, pupil_id) = (each("ann", "bo", "cy"), each("ava", "ben", "nobody"))
  events: List<Event> = [
    :listed("bo"), :offered("cy"), :accepted("bo"), :declined, :withdrawn, :ticked(2), :unticked(2),
    :taken_off("Off sick"), :collectors_changed, :signed_out(:alone), :sign_out_taken_back,
  ]
  for event in events {
    expect not is_allowed_from(
      during_a_roll(),
      user_id,
      db => record(edit db, user_id, pupil_id, event),
    )
  }

  expect is_allowed(user_id, db => record(edit db, user_id, pupil_id, :spotted))
    == (pupil_id != "nobody")
}

test "each move, departure, return and tick is logged" {
  before = during_a_roll()
  for broken in [
    broken_rule(before, "cy", db => give(edit db, "ben", "cy")),
    broken_rule(before, "bo", db => tick(edit db, 2, "ava", "bo")),
    broken_rule(before, "bo", db => db.ticks.remove(("zoo", 2, "ben"))),
    broken_rule(sample_state(), "ann", db => db.pupils.remove(("zoo", "ava"))),

    // An entry of another kind won't do.
    broken_rule(before, "cy", db => {
      give(edit db, "ben", "cy")
      record(edit db, "cy", "ben", :spotted)
    }),
  ] {
    expect broken == "each move, departure, return and tick is logged"
  }
}

test "one pupil's entry doesn't stand for another's" {
  var before = during_a_roll()
  tick(edit before, 2, "ava", "bo")
  expect not is_allowed_from(before, "bo", db => {
    untick(edit db, "bo", 2, "ava")
    db.ticks.remove(("zoo", 2, "ben"))
  })
}

// ## Going home

const reeds = Profile {
  name: "Ava",
  care_note: "Inhaler",
  collectors: [:person("Sam Reed"), :person("Jo Reed")],
}

test "only an organizer changes who may collect a pupil, and that's logged" {
  var before = sample_state()
  set_profile(edit before, "ava", reeds)
  (user_id, logged_for) = (each("ann", "bo"), each("ava", "ben", ""))
  is_saved = is_allowed_from(before, user_id, db => {
    set_profile(edit db, "ava", Profile { ..reeds, collectors: [:alone] })
    if logged_for != "" { record(edit db, user_id, logged_for, :collectors_changed) }
  })

  expect is_saved == (user_id == "ann" and logged_for == "ava")
}

const sam = Collector.person("Sam Reed")

fn sign_out_by(adult_id: Str, collector: Collector = sam) -> SignOut {
  SignOut { id: "1", adult_id, at: Moment.epoch(), collector }
}

fn sign_out(edit db: State, user_id: Str, pupil_id: Str, made: SignOut) {
  db.pupils.remove(("zoo", pupil_id))
  db.sign_outs.put(("zoo", pupil_id), made)
  record(edit db, user_id, pupil_id, :signed_out(made.collector))
}

// The Reeds may collect both pupils.
fn at_the_gate(take db: State) -> State {
  for pupil_id in ["ava", "ben"] { set_profile(edit db, pupil_id, reeds) }
  db
}

test "a child is signed out only by their own adult, in a way that's allowed at that moment" {
  (user_id, named) = (each("ann", "bo", "cy"), each("ann", "bo", "cy"))
  (collector, at) = (each(sam, Collector.alone), Moment.epoch() + each(0s, 1h))
  made = SignOut { ..sign_out_by(named, collector: collector), at }
  expect is_allowed_from(at_the_gate(sample_state()), user_id, db => {
    sign_out(edit db, user_id, "ava", made)
  }) == (user_id == "bo" and made == sign_out_by("bo"))
}

test "nobody is signed out during a roll or a handover" {
  for (before, pupil_id) in [(during_a_roll(), "ava"), (sample_state(), "ben")] {
    expect broken_rule(at_the_gate(copy before), "bo", db => {
      sign_out(edit db, "bo", pupil_id, sign_out_by("bo"))
    }) == "nobody is taken off the list during a roll or a handover"
  }
}

test "a sign-out takes the pupil off the list, keeps their notes, and is logged as what it is" {
  var before = at_the_gate(sample_state())
  give(edit before, "ava", "ann")
  slip = each("none", "still listed", "notes lost", "unlogged", "other collector", "as taken off")
  is_saved = is_allowed_from(before, "ann", db => {
    db.sign_outs.put(("zoo", "ava"), sign_out_by("ann"))
    if slip != "still listed" { db.pupils.remove(("zoo", "ava")) }
    if slip == "notes lost" {
      set_profile(edit db, "ava", Profile { ..reeds, care_note: "" })
    }

    match slip {
      "unlogged" => {}
      "other collector" => record(edit db, "ann", "ava", :signed_out(:person("Jo Reed")))
      "as taken off" => record(edit db, "ann", "ava", :taken_off("Gone home"))
      else => record(edit db, "ann", "ava", :signed_out(sam))
    }
  })

  expect is_saved == (slip == "none")
}

// Bo has signed Ava out to Sam Reed.
fn with_ava_at_home(take db: State) -> State {
  var gone = at_the_gate(db)
  sign_out(edit gone, "bo", "ava", sign_out_by("bo"))
  gone
}

test "a sign-out isn't rewritten, and nor are the notes of a pupil who has gone home" {
  (before, user_id) = (with_ava_at_home(sample_state()), each("ann", "bo"))
  expect not is_allowed_from(before, user_id, db => {
    db.sign_outs.put(("zoo", "ava"), sign_out_by(user_id, collector: :person("Jo Reed")))
  })

  expect not is_allowed_from(before, user_id, db => {
    set_profile(edit db, "ava", Profile { ..reeds, care_note: "" })
  })
}

fn take_back(edit db: State, user_id: Str, adult_id: Str) {
  db.sign_outs.remove(("zoo", "ava"))
  give(edit db, "ava", adult_id)
  record(edit db, user_id, "ava", :sign_out_taken_back)
}

test "a pupil comes back only to the adult who signed them out, at their word or an organizer's" {
  before = with_ava_at_home(if each(false, true) { during_a_roll() } else { sample_state() })
  (user_id, adult_id) = (each("ann", "bo", "cy"), each("ann", "bo", "cy"))
  expect is_allowed_from(before, user_id, db => take_back(edit db, user_id, adult_id))
    == (user_id != "cy" and adult_id == "bo")
}

test "a take-back lists the pupil, ends their sign-out, and is logged as what it is" {
  slip = each("none", "not listed", "still gone", "unlogged", "as a listing")
  is_saved = is_allowed_from(with_ava_at_home(sample_state()), "ann", db => {
    if slip != "still gone" { db.sign_outs.remove(("zoo", "ava")) }
    if slip != "not listed" { give(edit db, "ava", "bo") }
    match slip {
      "unlogged" => {}
      "as a listing" | "still gone" => record(edit db, "ann", "ava", :listed("bo"))
      else => record(edit db, "ann", "ava", :sign_out_taken_back)
    }
  })

  expect is_saved == (slip == "none")
}

test "a pupil doesn't come back to an adult who has left" {
  var before = with_ava_at_home(sample_state())
  give(edit before, "ben", "cy")
  before.adults.remove(("zoo", "bo"))
  expect not is_allowed_from(before, "ann", db => take_back(edit db, "ann", "bo"))
}

// ## Adults' names

fn with_names() -> State {
  var db = at_the_gate(sample_state())
  db.names.put("ann", "Ann")
  db.names.put("bo", "Bo")
  db.names.put("cy", "Cy")
  db
}

const recorded_names: List<RecordedName> = [none, "Ann", "Bo", "Cy"]

test "an entry has the names that its adults had when it was made" {
  (adult_name, other_name) = (recorded_names[each(0..4)], recorded_names[each(0..4)])
  is_saved = is_allowed_from(with_names(), "cy", db => {
    give(edit db, "ben", "cy")
    db.log.insert(("zoo", "1"), Entry {
      pupil_id: "ben",
      adult_id: "cy",
      adult_name,
      other_name,
      at: Moment.epoch(),
      event: :accepted("bo"),
    })
  })

  expect is_saved == (adult_name == "Cy" and other_name == "Bo")
}

test "a roll and a sign-out have the name that their adult had when they were made" {
  (name, at) = (recorded_names[each(0..4)], Moment.epoch())
  roll = Roll { place: "", called_by: "ann", caller_name: name, began: at }
  expect is_allowed_from(with_names(), "ann", db => db.rolls.put(("zoo", 1), roll))
    == (name == "Ann")

  line = Entry { pupil_id: "ava", adult_id: "bo", adult_name: "Bo", at, event: :signed_out(sam) }
  is_saved = is_allowed_from(with_names(), "bo", db => {
    db.pupils.remove(("zoo", "ava"))
    db.sign_outs.put(("zoo", "ava"), SignOut { ..sign_out_by("bo"), adult_name: name })
    db.log.insert(("zoo", "1"), line)
  })

  expect is_saved == (name == "Bo")
}

test "an adult's original name is the one that they had, and is never rewritten" {
  var before = with_names()
  name: UserName = if each(false, true) { "Bo" } else { "Cy" }
  expect is_allowed_from(before, "bo", db => db.original_names.put("bo", name)) == (name == "Bo")

  before.original_names.put("bo", "Dad")
  expect not is_allowed_from(before, "bo", db => db.original_names.put("bo", name))
  expect not is_allowed_from(before, "bo", db => db.original_names.remove("bo"))
}
