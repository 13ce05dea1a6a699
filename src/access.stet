// Who may see and do what. Queries and mutations get their rows from here, and don't test the user
// themselves.
import calls
import server/backend { User }
import ./state { State, Trip, TripRole }

// An adult who is on a trip. Only this module can make one, so an export can't skip the check.
pub check Viewer { pub readonly trip_id: Text, pub readonly id: Text, role: TripRole }

// A stranger gets the same answer whether or not the trip exists.
pub fn adult(db: State, user: User, trip_id: Str) -> Viewer {
  claim succeeds == db.adults.has((trip_id, user.id))

  place = db.adults.get((trip_id, user.id)) else fail no_such_trip()
  Viewer { trip_id, id: user.id, role: place.role }
}

pub fn Viewer.is_organizer(self) -> Bool { @role is :organizer }

// ## Trips

// The user's place on each of their trips.
pub fn places(db: State, user: User) -> List<Viewer> {
  db.adults.all_with_key(it => it.user, user.id).keys().map(key => adult(db, user, key.0))
}

pub fn trip(db: State, viewer: Viewer) -> Trip {
  db.trips.get(viewer.trip_id) else fail no_such_trip()
}

fn no_such_trip() -> calls.CallError {
  calls.not_found("You aren't on this trip, or it has been deleted.")
}
