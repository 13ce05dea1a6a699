// Who may see and do what. Queries and mutations get their rows from here, and don't test the user
// themselves.
import calls
import server/backend { User }
import ./state { Adult, JoinRequest, State, Trip, TripRole }

// An adult who is on a trip. Only this module can make one, so an export can't skip the check.
pub check Viewer { pub readonly trip_id: Text, pub readonly id: Text, role: TripRole }

// A stranger gets the same answer whether or not the trip exists.
pub fn adult(db: State, user: User, trip_id: Str) -> Viewer {
  claim succeeds == db.adults.has((trip_id, user.id))

  place = db.adults.get((trip_id, user.id)) else fail no_such_trip()
  Viewer { trip_id, id: user.id, role: place.role }
}

pub fn organizer(db: State, user: User, trip_id: Str) -> Viewer {
  claim succeeds == db.is_organizer(trip_id, user.id)

  viewer = adult(db, user, trip_id)
  viewer.check_is_organizer()
  viewer
}

fn Viewer.check_is_organizer(self) {
  if not @is_organizer() {
    fail calls.forbidden("Only an organizer of the trip can do that.")
  }
}

pub fn Viewer.is_organizer(self) -> Bool { @role is :organizer }

// The key of one of the trip's rows.
pub fn Viewer.key(self, id: Str) -> (Text, Text) { (@trip_id, id) }

// ## Trips

// The user's place on each of their trips.
pub fn places(db: State, user: User) -> List<Viewer> {
  db.adults.all_with_key(it => it.user, user.id).keys().map(key => adult(db, user, key.0))
}

pub fn trip(db: State, viewer: Viewer) -> Trip {
  db.trips.get(viewer.trip_id) else fail no_such_trip()
}

pub type Standing = outside | waiting | on_the_trip

// Returns the trip that a link is for, with its id, and how far the user has got with joining it.
pub fn linked_trip(db: State, user: User, code: Str) -> (Text, Trip, Standing) {
  (trip_id, found) = db.trips.find(it => it.join_code, code)
    else fail calls.not_found("This link doesn't work. Ask the trip's organizer for a new one.")
  key = (trip_id, user.id)
  standing: Standing = if db.adults.has(key) {
    :on_the_trip
  } else if db.requests.has(key) {
    :waiting
  } else {
    :outside
  }

  (trip_id, found, standing)
}

// A chaperone sees none of these.
pub fn requests(db: State, viewer: Viewer) -> List<(Text, JoinRequest)> {
  if not viewer.is_organizer() { return [] }
  db.requests.all().under(viewer.trip_id).map(row => (row.key().1, row.value()))
}

fn no_such_trip() -> calls.CallError {
  calls.not_found("You aren't on this trip, or it has been deleted.")
}

// ## Adults

pub fn teammate(db: State, viewer: Viewer, adult_id: Str) -> Adult {
  db.adults.get(viewer.key(adult_id))
    else fail calls.not_found("That adult is no longer on the trip.")
}

// An organizer manages everyone's place but their own, and a chaperone only their own.
pub fn teammate_to_manage(db: State, viewer: Viewer, adult_id: Str) -> Adult {
  if adult_id != viewer.id {
    viewer.check_is_organizer()
  } else if viewer.is_organizer() {
    fail calls.forbidden(
      "A trip needs an organizer, so only another organizer can do that for you."
    )
  }

  teammate(db, viewer, adult_id)
}
