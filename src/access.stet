// Who may see and do what. An export about a trip begins by getting a Viewer from here, and doesn't
// test the user itself.
import calls
import server/backend { Tx, User }
import server/private_rows { Private, Reader }
import server/store
import ./account { name_of }
import ./state {
  Adult, Entry, JoinRequest, Profile, Pupil, PupilName, Renaming, Roll, SignOut, State, Tick, Trip,
  TripRole,
}

// An adult who is on a trip. Only this module can make one, so an export can't skip the check.
pub check Viewer {
  pub readonly trip_id: Text,
  pub readonly id: Text,
  role: TripRole,
  reader: Reader,
} where reader.owner == trip_id

// A stranger gets the same answer whether or not the trip exists.
pub fn adult(db: State, user: User, trip_id: Str) -> Viewer {
  claim succeeds == db.adults.has((trip_id, user.id))
  claim if succeeds {
    result.reader.owner == trip_id
      and result.trip_id == trip_id
      and result.id == user.id
      and result.is_organizer() == db.is_organizer(trip_id, user.id)
  }

  place = db.adults.get((trip_id, user.id)) else fail no_such_trip()
  Viewer { trip_id, id: user.id, role: place.role, reader: private_rows.read_as(trip_id) }
}

pub fn organizer(db: State, user: User, trip_id: Str) -> Viewer {
  claim succeeds == db.is_organizer(trip_id, user.id)

  viewer = adult(db, user, trip_id)
  viewer.check_is_organizer()
  viewer
}

fn Viewer.check_is_organizer(self) {
  if not @is_organizer() {
    fail calls.forbidden("Only an organizer of the trip can do that.")
  }
}

pub fn Viewer.is_organizer(self) -> Bool { @role is :organizer }

// The key of one of the trip's rows.
pub fn Viewer.key(self, id: Str) -> (Text, Text) { (@trip_id, id) }

// ## Trips

pub fn check_may_start_trips(db: State, tx: Tx) {
  if not db.may_start_trips(tx.role, tx.members.get(tx.user_id)?.name) {
    fail calls.forbidden(
      "This account can't start a trip. To join one, ask its organizer for the link."
    )
  }
}

// The user's place on each of their trips.
pub fn places(db: State, user: User) -> List<Viewer> {
  db.adults.all_with_key(it => it.user, user.id).keys().map(key => adult(db, user, key.0))
}

pub fn trip(db: State, viewer: Viewer) -> Trip {
  db.trips.get(viewer.trip_id) else fail no_such_trip()
}

pub type Standing = outside | waiting | on_the_trip

// Returns the trip that a link is for, with its id, and how far the user has got with joining it.
pub fn linked_trip(db: State, user: User, code: Str) -> (Text, Trip, Standing) {
  (trip_id, found) = db.trips.find(it => it.join_code, code)
    else fail calls.not_found("This link doesn't work. Ask the trip's organizer for a new one.")
  key = (trip_id, user.id)
  standing: Standing = if db.adults.has(key) {
    :on_the_trip
  } else if db.requests.has(key) {
    :waiting
  } else {
    :outside
  }

  (trip_id, found, standing)
}

// A chaperone sees none of these.
pub fn requests(db: State, viewer: Viewer) -> List<(Text, JoinRequest)> {
  if not viewer.is_organizer() { return [] }
  db.requests.all().under(viewer.trip_id).map(row => (row.key().1, row.value()))
}

fn no_such_trip() -> calls.CallError {
  calls.not_found("You aren't on this trip, or it has been deleted.")
}

// ## Adults

// Returns each adult who is on the trip, with their id.
pub fn teammates(db: State, viewer: Viewer) -> List<(Text, Adult)> {
  db.adults.all().under(viewer.trip_id).map(row => (row.key().1, row.value()))
}

pub fn teammate(db: State, viewer: Viewer, adult_id: Str) -> Adult {
  db.adults.get(viewer.key(adult_id))
    else fail calls.not_found("That adult is no longer on the trip.")
}

// An organizer manages everyone's place but their own, and a chaperone only their own.
pub fn teammate_to_manage(db: State, viewer: Viewer, adult_id: Str) -> Adult {
  if adult_id != viewer.id {
    viewer.check_is_organizer()
  } else if viewer.is_organizer() {
    fail calls.forbidden(
      "A trip needs an organizer, so only another organizer can do that for you."
    )
  }

  teammate(db, viewer, adult_id)
}

// ## Pupils

// Whoever may offer a pupil may also withdraw the offer.
pub type PupilAction = see | read_note_and_collectors | offer | answer | tick | sign_out

table pupil_rules(action: PupilAction, has_them: Bool, is_receiver: Bool, role: TripRole) -> Bool {
  :see                                 | _    | _    | _          => true
  :offer or :tick or :sign_out         | true | _    | _          => true
  :read_note_and_collectors            | true | _    | _          => true
  :read_note_and_collectors or :answer | _    | true | _          => true
  :read_note_and_collectors or :offer  | _    | _    | :organizer => true
  _                                    | _    | _    | _          => false
}

table why_not(action: PupilAction) -> Str {
  :offer                            => "Only a pupil's own adult or an organizer can do that."
  :answer                           => "Only the adult who was offered a pupil can answer."
  :tick                             => "Only a pupil's own adult can tick them."
  :sign_out                         => "Only a pupil's own adult can sign them out."
  :see or :read_note_and_collectors => "You can't see that."
}

pub fn Viewer.may(self, action: PupilAction, child: Pupil) -> Bool {
  pupil_rules(
    action,
    has_them: child.adult_id == @id,
    is_receiver: child.handover?.receiver_id == @id,
    role: @role,
  )
}

// Returns each pupil who is on the list, with their id.
pub fn pupils(db: State, viewer: Viewer) -> List<(Text, Pupil)> {
  claim every id: Text {
    if db.pupils.has((viewer.trip_id, id)) { result.any(it => it.0 == id) }
  }

  claim every (id, child) in result { db.pupils.get((viewer.trip_id, id)) == child }
  claim result.size == db.pupils.count_under(viewer.trip_id)

  db.pupils.all().under(viewer.trip_id).to_list().map(((key, child)) => (key.1, child))
}

// Returns the pupil if the viewer may do `action` about them.
pub fn pupil(db: State, viewer: Viewer, pupil_id: Str, action: PupilAction) -> Pupil {
  found = db.pupils.get(viewer.key(pupil_id)) else fail no_such_pupil()
  if not viewer.may(action, found) {
    fail calls.forbidden("{why_not(action)} {who_has(db, viewer, pupil_id, found)}")
  }

  found
}

// A sentence for the end of a refusal, since the screen that asked was probably out of date.
pub fn who_has(db: State, viewer: Viewer, pupil_id: Str, child: Pupil) -> Text {
  adult_name: Text = if child.adult_id == viewer.id { "you" } else { name_of(db, child.adult_id) }
  "{pupil_name(db, viewer, pupil_id)} is with {adult_name}."
}

// The log also names pupils who have been taken off the list, or have gone home.
pub fn pupil_name(db: State, viewer: Viewer, pupil_id: Str) -> PupilName {
  whole_profile(db, viewer, pupil_id).name
}

pub fn renaming(viewer: Viewer, stored: Private<Renaming>) -> Renaming {
  stored.read(viewer.reader) else fail no_such_pupil()
}

// The care note and the collectors are blank unless the viewer may read them.
pub fn profile(db: State, viewer: Viewer, pupil_id: Str) -> Profile {
  claim if succeeds and (result.care_note != "" or not result.collectors.is_empty()) {
    viewer.role is :organizer
      or (db.pupils.get((viewer.trip_id, pupil_id)) is some(child)
        and (child.adult_id == viewer.id or child.handover?.receiver_id == viewer.id))
  }

  may_read_both = viewer.may(:read_note_and_collectors, pupil(db, viewer, pupil_id, :see))
  whole = whole_profile(db, viewer, pupil_id)
  if may_read_both { whole } else { Profile { ..whole, care_note: "", collectors: [] } }
}

fn whole_profile(db: State, viewer: Viewer, pupil_id: Str) -> Profile {
  stored = db.profiles.get(viewer.key(pupil_id)) else fail no_such_pupil()
  stored.read(viewer.reader) else fail no_such_pupil()
}

fn no_such_pupil() -> calls.CallError {
  calls.not_found("That pupil is no longer on this trip's list.")
}

// ## Sign-outs

// Returns the sign-out of each pupil who has gone home, with the pupil's id.
pub fn sign_outs(db: State, viewer: Viewer) -> List<(Text, SignOut)> {
  claim every id: Text {
    if db.sign_outs.has((viewer.trip_id, id)) { result.any(it => it.0 == id) }
  }

  claim every (id, made) in result { db.sign_outs.get((viewer.trip_id, id)) == made }
  claim result.size == db.sign_outs.count_under(viewer.trip_id)

  db.sign_outs.all().under(viewer.trip_id).to_list().map(((key, made)) => (key.1, made))
}

pub fn Viewer.may_take_back(self, made: SignOut) -> Bool { made.adult_id == @id or @is_organizer() }

pub fn sign_out_to_take_back(db: State, viewer: Viewer, pupil_id: Str, id: Str) -> SignOut {
  made = db.sign_outs.get(viewer.key(pupil_id)) else fail already_taken_back()
  if made.id != id { fail already_taken_back() }
  if not viewer.may_take_back(made) {
    fail calls.forbidden(
      "Only the adult who signed a pupil out, or an organizer, can take that back."
    )
  }

  made
}

fn already_taken_back() -> calls.CallError {
  calls.invalid("That sign-out has already been taken back. Check, and try again.")
}

// ## Rolls

pub fn roll(db: State, viewer: Viewer, number: Int) -> Roll? {
  db.rolls.get((viewer.trip_id, number))
}

pub fn tick(db: State, viewer: Viewer, number: Int, pupil_id: Str) -> Tick? {
  db.ticks.get((viewer.trip_id, number, pupil_id))
}

// An adult who realizes that they ticked the wrong child can say so even after handing them over.
pub fn check_may_untick(db: State, viewer: Viewer, pupil_id: Str, made: Tick) {
  if made.adult_id != viewer.id { _ = pupil(db, viewer, pupil_id, :tick) }
}

// ## The log
// Both walks begin at the newest entry.

pub fn trip_log(db: State, viewer: Viewer) -> store.Iter<(Text, Text), Entry> {
  from db

  db.log.all().under(viewer.trip_id).reversed()
}

pub fn pupil_log(
  db: State,
  viewer: Viewer,
  pupil_id: Str,
) -> store.Iter<(Text, Text), Entry, store.InMemory, store.ByIndex<(Text, Text)>> {
  from db

  db.log.all_with_key(it => it.pupil, viewer.key(pupil_id)).reversed()
}
