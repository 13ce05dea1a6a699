// Passing a pupil from one adult to another. An offer changes nothing about who has the pupil, so
// there's never a moment when each adult thinks that the other does.
import calls
import server/backend { Tx, User }
import ./access { PupilAction, Viewer }
import ./account { name_of }
import ./log
import ./rules
import ./state { Handover, Pupil, State }

spec fn moves_nobody(before: State, after: State) -> Bool {
  every key: (Text, Text) {
    after.pupils.row(key)?.adult_id == before.pupils.row(key)?.adult_id
  }
}

// Offers all of these pupils, or none. `giver_id` is the adult that the screen showed them with.
export mutation offer(
  user: User,
  edit db: State,
  edit tx: Tx,
  trip_id: Text,
  giver_id: Text,
  receiver_id: Text,
  pupil_ids: List<Text>,
) {
  claim moves_nobody(old db, db)
  claim if succeeds {
    every id in pupil_ids {
      db.pupils.row((trip_id, id))?.handover?.receiver_id == receiver_id
    }
  }

  viewer = access.adult(db, user, trip_id)
  if pupil_ids.is_empty() { fail calls.invalid("Choose at least one pupil.") }
  for pupil_id in pupil_ids {
    invariant moves_nobody(old db, db)

    // An offer that's open stays as it is, so each entry that's been added stays true.
    invariant every key: (Text, Text) {
      (old db).pupils.row(key)?.handover is none
        or identical(db.pupils.row(key), (old db).pupils.row(key))
    }

    invariant every key: (Text, Text) {
      identical(db.log.row(key), (old db).log.row(key))
        or (db.log.row(key) is some(entry)
          and entry.event is :offered(_)
          and rules.has_happened(old db, db, key.0, entry))
    }

    check_offer(db, viewer, pupil_id, giver_id, receiver_id)
    handover = Handover { id: tx.new_id(), receiver_id, offered_at: tx.now }
    db.pupils.put(viewer.key(pupil_id), Pupil { adult_id: giver_id, handover })
    log.record(edit db, edit tx, viewer, pupil_id, :offered(receiver_id))
  }
}

fn check_offer(db: State, viewer: Viewer, pupil_id: Str, giver_id: Str, receiver_id: Str) {
  pupil = access.pupil(db, viewer, pupil_id, :offer)
  name = access.pupil_name(db, viewer, pupil_id)
  _ = access.teammate(db, viewer, receiver_id)
  if pupil.adult_id != giver_id {
    fail calls.invalid("{name} has just moved to {name_of(db, pupil.adult_id)}.")
  }

  if receiver_id == giver_id {
    fail calls.invalid("{name} is already with {name_of(db, giver_id)}.")
  }

  if pupil.handover is some(open) {
    fail calls.invalid("{name} is already being handed to {name_of(db, open.receiver_id)}.")
  }
}

export mutation accept(
  user: User,
  edit db: State,
  edit tx: Tx,
  trip_id: Text,
  pupil_id: Text,
  handover_id: Text,
) {
  claim succeeds
    == ((old db).adults.has((trip_id, user.id))
      and (old db).pupils.get((trip_id, pupil_id))?.handover is some(open)
      and open.id == handover_id
      and open.receiver_id == user.id)
  claim if succeeds { db.pupils.get((trip_id, pupil_id))?.adult_id == user.id }
  claim db.pupils.differs_only_at((old db).pupils, (trip_id, pupil_id))

  viewer = access.adult(db, user, trip_id)
  pupil = pupil_in_handover(db, viewer, pupil_id, handover_id, :answer)
  db.pupils.put(viewer.key(pupil_id), Pupil { adult_id: viewer.id })
  log.record(edit db, edit tx, viewer, pupil_id, :accepted(pupil.adult_id))
}

export mutation decline(
  user: User,
  edit db: State,
  edit tx: Tx,
  trip_id: Text,
  pupil_id: Text,
  handover_id: Text,
) {
  claim succeeds
    == ((old db).adults.has((trip_id, user.id))
      and (old db).pupils.get((trip_id, pupil_id))?.handover is some(open)
      and open.id == handover_id
      and open.receiver_id == user.id)
  claim moves_nobody(old db, db)
  claim if succeeds { db.pupils.get((trip_id, pupil_id))?.handover is none }
  claim db.pupils.differs_only_at((old db).pupils, (trip_id, pupil_id))

  viewer = access.adult(db, user, trip_id)
  pupil = pupil_in_handover(db, viewer, pupil_id, handover_id, :answer)
  db.pupils.put(viewer.key(pupil_id), Pupil { ..pupil, handover: none })
  log.record(edit db, edit tx, viewer, pupil_id, :declined)
}

export mutation withdraw(
  user: User,
  edit db: State,
  edit tx: Tx,
  trip_id: Text,
  pupil_id: Text,
  handover_id: Text,
) {
  claim succeeds
    == ((old db).adults.has((trip_id, user.id))
      and (old db).pupils.get((trip_id, pupil_id)) is some(was)
      and was.handover?.id == handover_id
      and (was.adult_id == user.id or (old db).is_organizer(trip_id, user.id)))
  claim moves_nobody(old db, db)
  claim if succeeds { db.pupils.get((trip_id, pupil_id))?.handover is none }
  claim db.pupils.differs_only_at((old db).pupils, (trip_id, pupil_id))

  viewer = access.adult(db, user, trip_id)
  pupil = pupil_in_handover(db, viewer, pupil_id, handover_id, :offer)
  db.pupils.put(viewer.key(pupil_id), Pupil { ..pupil, handover: none })
  log.record(edit db, edit tx, viewer, pupil_id, :withdrawn)
}

// Whoever was too late most needs to know who has the pupil now, so that refusal comes first.
fn pupil_in_handover(
  db: State,
  viewer: Viewer,
  pupil_id: Str,
  handover_id: Str,
  action: PupilAction,
) -> Pupil {
  pupil = access.pupil(db, viewer, pupil_id, :see)
  if pupil.handover?.id != handover_id {
    fail calls.invalid(
      "That handover is no longer open. {access.who_has(db, viewer, pupil_id, pupil)}"
    )
  }

  access.pupil(db, viewer, pupil_id, action)
}
