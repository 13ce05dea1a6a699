// Who saw a pupil last. That's worked out from the log, so a tick that's taken back leaves no false
// trail for a search to follow.
import server/backend { Tx, User }
import ./access { Viewer }
import ./log
import ./state { Entry, Event, State }

// Any adult on the trip can say that they see a pupil. It isn't a tick, and it moves nobody.
export mutation report(user: User, edit db: State, edit tx: Tx, trip_id: Text, pupil_id: Text) {
  claim succeeds
    == ((old db).adults.has((trip_id, user.id)) and (old db).pupils.has((trip_id, pupil_id)))
  claim identical(db.pupils, (old db).pupils) and identical(db.ticks, (old db).ticks)

  viewer = access.adult(db, user, trip_id)
  _ = access.pupil(db, viewer, pupil_id, :see)
  log.record(edit db, edit tx, viewer, pupil_id, :spotted)
}

// The trip's id and the entry's. A later entry's key is greater.
type EntryKey = (Text, Text)

// What that entry records, if it's about this pupil.
spec fn event_at(db: State, pupil_id: Text, key: EntryKey) -> Event? {
  entry = try db.log.row(key)
  if entry.pupil_id == pupil_id { entry.event } else { none }
}

spec fn is_unticked_after(db: State, pupil_id: Text, key: EntryKey, roll: Int) -> Bool {
  any later: EntryKey {
    later.0 == key.0
      and key < later
      and event_at(db, pupil_id, later) is some(:unticked(number))
      and number == roll
  }
}

spec fn is_sighting(db: State, pupil_id: Text, key: EntryKey) -> Bool {
  match event_at(db, pupil_id, key) {
    some(:accepted(_)) | some(:spotted) => true
    some(:ticked(roll)) => not is_unticked_after(db, pupil_id, key, roll)
    else => false
  }
}

pub spec fn is_unseen(db: State, trip_id: Text, pupil_id: Text) -> Bool {
  every key: EntryKey { key.0 != trip_id or not is_sighting(db, pupil_id, key) }
}

pub spec fn was_last_seen(
  db: State,
  trip_id: Text,
  pupil_id: Text,
  adult_id: Text,
  at: Moment,
) -> Bool {
  any key: EntryKey {
    key.0 == trip_id
      and is_sighting(db, pupil_id, key)
      and db.log.row(key) is some(entry)
      and entry.adult_id == adult_id
      and entry.at == at
      and every later: EntryKey {
        if later.0 == key.0 and key < later { not is_sighting(db, pupil_id, later) }
      }
  }
}

pub fn latest(db: State, viewer: Viewer, pupil_id: Str) -> Entry? {
  claim if result is none { is_unseen(db, viewer.trip_id, pupil_id) }
  claim if result is some(found) {
    was_last_seen(db, viewer.trip_id, pupil_id, found.adult_id, found.at)
  }

  // The walk goes back in time, so an untick is met before the tick that it undid.
  var undone = Set<Int>()
  for row in access.pupil_log(db, viewer, pupil_id) {
    // No entry that's been passed is a sighting, and `undone` has just the rolls that they untick.
    invariant every key: EntryKey {
      if key.0 == viewer.trip_id and _rest.rows_left().get(key) is none {
        not is_sighting(db, pupil_id, key)
      }
    }

    invariant every key: EntryKey {
      if key.0 == viewer.trip_id
          and _rest.rows_left().get(key) is none
          and event_at(db, pupil_id, key) is some(:unticked(roll)) {
        undone.has(roll)
      }
    }

    invariant every roll in undone {
      every key: EntryKey {
        if key.0 == viewer.trip_id and _rest.rows_left().get(key) is not none {
          is_unticked_after(db, pupil_id, key, roll)
        }
      }
    }

    entry = row.value()
    spec here = row.key()
    prove here.0 == viewer.trip_id
    prove identical(db.log.row(here), some(entry))
    prove entry.pupil_id == pupil_id
    match entry.event {
      :unticked(roll) => _ = undone.add(roll)
      :ticked(roll) if undone.has(roll) => {}
      :ticked(_) | :accepted(_) | :spotted => {
        prove is_sighting(db, pupil_id, here)
        return entry
      }
      :listed(_) | :offered(_) | :declined | :withdrawn | :taken_off(_) | :renamed(_) => {}
      :collectors_changed | :signed_out(_) | :sign_out_taken_back => {}
    }
  }

  none
}
