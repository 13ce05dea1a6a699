// Starting, listing, editing and deleting trips.
import calls { Edit, Seen }
import time
import server/backend { Tx, User }
import ./access { Viewer }
import ./state { Adult, State, Trip, TripName }

pub data TripDetails { name: TripName, date: time.Date }

pub data TripSummary {
  key id: Text,
  details: TripDetails,
  is_organizer: Bool,
  adult_count: Int,
  pupil_count: Int,
}

pub fn details_of(trip: Trip) -> TripDetails { TripDetails { name: trip.name, date: trip.date } }

fn summary_for(db: State, viewer: Viewer) -> TripSummary {
  TripSummary {
    id: viewer.trip_id,
    details: details_of(access.trip(db, viewer)),
    is_organizer: viewer.is_organizer(),
    adult_count: db.adults.count_under(viewer.trip_id),
    pupil_count: db.pupils.count_under(viewer.trip_id),
  }
}

// The earliest trip comes first.
export query mine(user: User, db: State) -> List<TripSummary> {
  access.places(db, user)
    .map(viewer => summary_for(db, viewer))
    .sorted_by(trip => trip.details.date)
}

export query one(user: User, db: State, trip_id: Text) -> TripSummary {
  summary_for(db, access.adult(db, user, trip_id))
}

export mutation create(user: User, edit db: State, edit tx: Tx, details: TripDetails) -> Text {
  access.check_may_start_trips(db, tx)
  trip_id = tx.new_id()
  db.trips.insert(trip_id, Trip { name: details.name, date: details.date, join_code: tx.new_id() })
  db.adults.insert((trip_id, user.id), Adult { role: :organizer })
  trip_id
}

export mutation update(
  user: User,
  edit db: State,
  trip_id: Text,
  change: Edit<TripDetails>,
) -> TripDetails {
  trip = access.trip(db, access.organizer(db, user, trip_id))
  details = change.over(details_of(trip))
  db.trips.put(trip_id, Trip { ..trip, name: details.name, date: details.date })
  details
}

export mutation delete(user: User, edit db: State, seen: Seen<TripSummary>) {
  trip_id = seen.value.id
  seen.check_unchanged(summary_for(db, access.organizer(db, user, trip_id)))
  if db.has_open_roll(trip_id) {
    fail calls.invalid("A roll is under way. End it before you delete the trip.")
  }

  db.trips.remove(trip_id)
  _ = db.requests.remove_range(:under(trip_id))
  _ = db.adults.remove_range(:under(trip_id))
  _ = db.pupils.remove_range(:under(trip_id))
  _ = db.sign_outs.remove_range(:under(trip_id))
  _ = db.profiles.remove_range(:under(trip_id))
  _ = db.rolls.remove_range(:under(trip_id))
  _ = db.ticks.remove_range(:under(trip_id))
  _ = db.log.remove_range(:under(trip_id))
}
