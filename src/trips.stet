// Starting a trip, and listing one's trips.
import time
import server/backend { Tx, User }
import ./access { Viewer }
import ./state { Adult, State, Trip, TripName }

pub data TripDetails { name: TripName, date: time.Date }

pub data TripSummary {
  key id: Text,
  details: TripDetails,
  is_organizer: Bool,
  adult_count: Int,
  pupil_count: Int,
}

fn summary_for(db: State, viewer: Viewer) -> TripSummary {
  trip = access.trip(db, viewer)
  TripSummary {
    id: viewer.trip_id,
    details: TripDetails { name: trip.name, date: trip.date },
    is_organizer: viewer.is_organizer(),
    adult_count: db.adults.count_under(viewer.trip_id),
    pupil_count: db.pupils.count_under(viewer.trip_id),
  }
}

// The earliest trip comes first.
export query mine(user: User, db: State) -> List<TripSummary> {
  access.places(db, user)
    .map(viewer => summary_for(db, viewer))
    .sorted_by(trip => trip.details.date)
}

export query one(user: User, db: State, trip_id: Text) -> TripSummary {
  summary_for(db, access.adult(db, user, trip_id))
}

export mutation create(user: User, edit db: State, edit tx: Tx, details: TripDetails) -> Text {
  trip_id = tx.new_id()
  db.trips.insert(trip_id, Trip { name: details.name, date: details.date, join_code: tx.new_id() })
  db.adults.insert((trip_id, user.id), Adult { role: :organizer })
  trip_id
}
