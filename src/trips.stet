// Starting a trip.
import time
import server/backend { Tx, User }
import ./state { State, Trip, TripName }

pub data TripDetails { name: TripName, date: time.Date }

export mutation create(_user: User, edit db: State, edit tx: Tx, details: TripDetails) -> Text {
  trip_id = tx.new_id()
  db.trips.insert(trip_id, Trip { name: details.name, date: details.date })
  trip_id
}
