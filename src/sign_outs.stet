// The day's last handover, in which a pupil's adult lets them go home.
import calls
import server/backend { Tx, User }
import ../share/collecting { Collector }
import ./access
import ./account { name_of }
import ./log
import ./pupils
import ./rules
import ./state { Pupil, SignOut, State }

// A child's adult is whoever has them, or whoever signed them out.
spec fn adult_of(db: State, key: (Text, Text)) -> Text? {
  if db.pupils.row(key) is some(pupil) { pupil.adult_id } else { db.sign_outs.row(key)?.adult_id }
}

spec fn keeps_every_adult(before: State, after: State) -> Bool {
  every key: (Text, Text) { adult_of(after, key) == adult_of(before, key) }
}

// No roll or tick changes, and whoever was in an open roll still is.
spec fn lets_nobody_out_of_a_roll(before: State, after: State) -> Bool {
  identical(after.rolls, before.rolls)
    and identical(after.ticks, before.ticks)
    and every roll: (Text, Int) {
      if before.rolls.row(roll)?.status is some(:open) {
        every id: Text {
          if before.pupils.has((roll.0, id)) { after.pupils.has((roll.0, id)) }
        }
      }
    }
}

export mutation sign_out(
  user: User,
  edit db: State,
  edit tx: Tx,
  trip_id: Text,
  pupil_id: Text,
  collector: Collector,
) {
  claim succeeds
    == ((old db).adults.has((trip_id, user.id))
      and (old db).pupils.get((trip_id, pupil_id)) == Pupil { adult_id: user.id, handover: none }
      and not (old db).has_open_roll(trip_id)
      and rules.collectors_of(old db, trip_id, pupil_id).has(collector))
  claim if succeeds {
    db.sign_outs.get((trip_id, pupil_id))?.collector == collector
  }

  claim db.pupils.differs_only_at((old db).pupils, (trip_id, pupil_id))
  claim keeps_every_adult(old db, db)
  claim lets_nobody_out_of_a_roll(old db, db)

  viewer = access.adult(db, user, trip_id)
  pupil = access.pupil(db, viewer, pupil_id, :sign_out)
  profile = access.profile(db, viewer, pupil_id)
  obstacle = collecting.obstacle(
    profile.name,
    is_counting: db.has_open_roll(trip_id),
    is_in_handover: pupil.handover is not none,
    collectors: profile.collectors,
  )

  if obstacle is some(why) { fail calls.invalid(why) }
  if not profile.collectors.has(collector) {
    fail calls.invalid("{profile.name} can no longer go home that way. Check, and try again.")
  }

  adult_name = db.names.get(viewer.id)
  made = SignOut { id: tx.new_id(), adult_id: viewer.id, adult_name, at: tx.now, collector }
  db.pupils.remove(viewer.key(pupil_id))
  db.sign_outs.insert(viewer.key(pupil_id), made)
  log.record(edit db, edit tx, viewer, pupil_id, :signed_out(collector))
}

// `sign_out_id` is the one that the screen showed.
export mutation take_back(
  user: User,
  edit db: State,
  edit tx: Tx,
  trip_id: Text,
  pupil_id: Text,
  sign_out_id: Text,
) {
  claim if succeeds {
    (old db).sign_outs.get((trip_id, pupil_id))?.id == sign_out_id
      and db.pupils.has((trip_id, pupil_id))
  }

  claim db.sign_outs.differs_only_at((old db).sign_outs, (trip_id, pupil_id))
  claim identical(db.profiles, (old db).profiles)
  claim keeps_every_adult(old db, db)
  claim lets_nobody_out_of_a_roll(old db, db)

  viewer = access.adult(db, user, trip_id)
  made = access.sign_out_to_take_back(db, viewer, pupil_id, sign_out_id)
  name = access.pupil_name(db, viewer, pupil_id)
  if not db.adults.has(viewer.key(made.adult_id)) {
    fail calls.invalid(
      "{name} can't go back to {name_of(db, made.adult_id)}, who is no longer on the trip."
    )
  }

  if pupils.is_name_in_use(db, viewer, name) {
    fail calls.invalid("{name} can't come back while another pupil on the list has that name.")
  }

  db.sign_outs.remove(viewer.key(pupil_id))
  db.pupils.insert(viewer.key(pupil_id), Pupil { adult_id: made.adult_id })
  log.record(edit db, edit tx, viewer, pupil_id, :sign_out_taken_back)
}
