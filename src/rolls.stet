// Calling a roll, ticking pupils, and ending it. Each call names its roll by number, so one that
// arrives late can't count toward the next.
import calls
import server/backend { Tx, User }
import ./access { Viewer }
import ./account { name_then }
import ./log
import ./state { Place, Roll, RollStatus, State, Tick }

spec fn is_open(db: State, trip_id: Text, number: Int) -> Bool {
  db.rolls.row((trip_id, number))?.status is some(:open)
}

spec fn is_everyone_ticked(db: State, trip_id: Text, number: Int) -> Bool {
  every id: Text {
    if db.pupils.row((trip_id, id)) is not none { db.ticks.row((trip_id, number, id)) is not none }
  }
}

spec fn are_the_unticked(db: State, trip_id: Text, number: Int, ids: [Text]) -> Bool {
  ids.all_distinct(id => id)
    and (every id in ids {
      db.pupils.has((trip_id, id)) and not db.ticks.has((trip_id, number, id))
    })
    and every id: Text {
      if db.pupils.has((trip_id, id)) { db.ticks.has((trip_id, number, id)) or ids.has(id) }
    }
}

// ## An organizer's part

// `number` is the one that the caller's screen expects the new roll to have.
export mutation call(
  user: User,
  edit db: State,
  edit tx: Tx,
  trip_id: Text,
  number: Int,
  place: Place,
) {
  claim succeeds
    == ((old db).is_organizer(trip_id, user.id)
      and number == (old db).rolls.count_under(trip_id) + 1
      and (old db).pupils.count_under(trip_id) > 0)
  claim if succeeds { is_open(db, trip_id, number) }

  viewer = access.organizer(db, user, trip_id)
  latest = db.rolls.count_under(trip_id)
  if number != latest + 1 { fail calls.invalid("Another roll has just been called.") }
  if db.pupils.count_under(trip_id) == 0 {
    fail calls.invalid("List some pupils before you call a roll.")
  }

  end_if_open(edit db, trip_id, latest, tx.now)
  caller_name = db.names.get(viewer.id)
  db.rolls.insert((trip_id, number), Roll {
    place,
    called_by: viewer.id,
    caller_name,
    began: tx.now,
  })
}

export mutation complete(user: User, edit db: State, edit tx: Tx, trip_id: Text, number: Int) {
  // The all clear is never given while a child on the list has no tick in this roll.
  claim if succeeds {
    every pupil_id: Text {
      if db.pupils.has((trip_id, pupil_id)) { db.ticks.has((trip_id, number, pupil_id)) }
    }
  }

  claim succeeds
    == ((old db).is_organizer(trip_id, user.id)
      and is_open(old db, trip_id, number)
      and is_everyone_ticked(old db, trip_id, number))
  claim if succeeds {
    db.rolls.row((trip_id, number))?.status is some(:complete(_))
  }

  check_is_open(db, access.organizer(db, user, trip_id), number)
  missing = uncounted(db, trip_id, number).size
  if missing > 0 {
    fail calls.invalid("{missing.with_noun("pupil hasn't", "pupils haven't")} been counted yet.")
  }

  end_if_open(edit db, trip_id, number, tx.now)
}

export mutation end_early(user: User, edit db: State, edit tx: Tx, trip_id: Text, number: Int) {
  claim succeeds == ((old db).is_organizer(trip_id, user.id) and is_open(old db, trip_id, number))

  // No child who wasn't counted is forgotten, and nobody is sent to look for one who was.
  claim if succeeds {
    every pupil_id: Text {
      (db.rolls.row((trip_id, number))?.status is some(:incomplete(_, missed))
          and missed.has(pupil_id))
        == ((old db).pupils.has((trip_id, pupil_id))
          and not (old db).ticks.has((trip_id, number, pupil_id)))
    }
  }

  claim if succeeds { not is_open(db, trip_id, number) }

  check_is_open(db, access.organizer(db, user, trip_id), number)
  end_if_open(edit db, trip_id, number, tx.now)
}

// However a roll comes to an end, only its ticks decide whether it was complete.
fn end_if_open(edit db: State, trip_id: Str, number: Int, now: Moment) {
  roll = db.rolls.get((trip_id, number)) else return
  if roll.status is not :open { return }
  missed = uncounted(db, trip_id, number)
  status: RollStatus = if missed.is_empty() { :complete(now) } else { :incomplete(now, missed) }
  db.rolls.put((trip_id, number), Roll { ..roll, status })
}

fn uncounted(db: State, trip_id: Str, number: Int) -> List<Text> {
  claim are_the_unticked(db, trip_id, number, result)

  listed = db.pupils.keys_in(:under(trip_id))
  unticked = listed.filter(key => not db.ticks.has((trip_id, number, key.1)))
  prove every key in unticked { key.0 == trip_id }
  ids = unticked.map(key => key.1)
  prove every key in unticked { ids.has(key.1) }
  prove every id in ids {
    db.pupils.has((trip_id, id)) and not db.ticks.has((trip_id, number, id))
  }

  prove ids.all_distinct(id => id)
  ids
}

fn check_is_open(db: State, viewer: Viewer, number: Int) {
  if access.roll(db, viewer, number)?.status is not some(:open) {
    fail calls.invalid("Roll {number} has already ended.")
  }
}

// ## Each adult's part

// The pupil comes first, since the page finds a tick that's still on its way by its first argument.
export mutation set_ticked(
  user: User,
  edit db: State,
  edit tx: Tx,
  pupil_id: Text,
  trip_id: Text,
  number: Int,
  is_ticked: Bool,
) {
  spec earlier = (old db).ticks.get((trip_id, number, pupil_id))
  spec has_them = (old db).pupils.get((trip_id, pupil_id))?.adult_id == user.id
  claim succeeds
    == ((old db).adults.has((trip_id, user.id))
      and is_open(old db, trip_id, number)
      and (has_them or (not is_ticked and (earlier is none or earlier?.adult_id == user.id))))
  claim if succeeds { db.ticks.has((trip_id, number, pupil_id)) == is_ticked }
  claim db.ticks.differs_only_at((old db).ticks, (trip_id, number, pupil_id))

  viewer = access.adult(db, user, trip_id)
  check_is_open(db, viewer, number)
  if is_ticked {
    tick(edit db, edit tx, viewer, number, pupil_id)
  } else {
    untick(edit db, edit tx, viewer, number, pupil_id)
  }
}

fn tick(edit db: State, edit tx: Tx, viewer: Viewer, number: Int, pupil_id: Str) {
  _ = access.pupil(db, viewer, pupil_id, :tick)
  if access.tick(db, viewer, number, pupil_id) is not none { return }
  db.ticks.insert((viewer.trip_id, number, pupil_id), Tick { adult_id: viewer.id, at: tx.now })
  log.record(edit db, edit tx, viewer, pupil_id, :ticked(number))
}

fn untick(edit db: State, edit tx: Tx, viewer: Viewer, number: Int, pupil_id: Str) {
  made = access.tick(db, viewer, number, pupil_id) else return
  access.check_may_untick(db, viewer, pupil_id, made)
  db.ticks.remove((viewer.trip_id, number, pupil_id))
  log.record(edit db, edit tx, viewer, pupil_id, :unticked(number))
}

// ## How a roll is shown

pub type Outcome = open | complete | incomplete

// `uncounted` has pupils' ids. Once a roll has ended, it's those who were missed at the time.
pub data RollSummary {
  key number: Int,
  place: Text,
  called_by: Text,
  began: Moment,
  outcome: Outcome,
  counted: Int,
  uncounted: List<Text>,
}

// Whether `shown` says what's saved about that roll.
pub spec fn sums_up(db: State, trip_id: Text, number: Int, shown: RollSummary?) -> Bool {
  saved = db.rolls.row((trip_id, number)) else return shown is none
  roll = shown else return false
  roll.number == number
    and roll.counted == db.ticks.count_in(:under((trip_id, number)))
    and match saved.status {
      :open => roll.outcome is :open and are_the_unticked(db, trip_id, number, roll.uncounted)
      :complete(_) => roll.outcome is :complete and roll.uncounted.is_empty()
      :incomplete(_, missed) => roll.outcome is :incomplete and roll.uncounted == missed
    }
}

pub fn summary(db: State, viewer: Viewer, number: Int) -> RollSummary? {
  claim sums_up(db, viewer.trip_id, number, result)

  roll = try access.roll(db, viewer, number)
  (outcome, left): (Outcome, List<Text>) = match roll.status {
    :open => (:open, uncounted(db, viewer.trip_id, number))
    :complete(_) => (:complete, [])
    :incomplete(_, missed) => (:incomplete, missed)
  }

  RollSummary {
    number,
    place: roll.place.trim(),
    called_by: name_then(db, roll.called_by, roll.caller_name),
    began: roll.began,
    outcome,
    counted: db.ticks.count_under((viewer.trip_id, number)),
    uncounted: left,
  }
}
