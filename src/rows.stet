// The rows that the server saves. state.stet puts them in tables.
part of state

// A form shows the message that follows each `where`.
// adult_names.stet has the whole rule for a new UserName.
pub type UserName = Text
  where not it.is_blank() and it.char_count() <= 100, "Enter a name of up to 100 characters."

pub type TripName = Text
  where not it.is_blank() and it.char_count() <= 80, "Name the trip, in up to 80 characters."

pub type PupilName = Text
  where not it.is_blank() and it.char_count() <= 60, "Enter a name of up to 60 characters."

pub type Place = Text where it.char_count() <= 60, "Keep the place to 60 characters."
pub type Note = Text where it.char_count() <= 300, "Keep this to 300 characters."

pub type Phone = Text
  where it.size <= 30 and it.bytes.all(c => c is '0'..='9' | ' ' | '+' | '-' | '.' | '(' | ')'),
    "Enter a phone number, such as 07700 900123."

// These only say what the parts of a key are.
type UserId = Text
type TripId = Text
type PupilId = Text
type RollNumber = Int

// What an adult was called when a record was made. It's none if an earlier release saved the
// record.
pub type RecordedName = UserName?

// ## Trips and their adults

// Who may start trips, besides the site's staff. These are in lower case, and a domain has no @.
pub type AllowList = anyone | only(addresses: List<Text>, domains: List<Text>)

// Whoever has the code may ask to join.
pub data Trip { name: TripName, date: time.Date, join_code: Text }

pub data TripIndexes { join_code: store.Index<Text> }

pub TripIndexes is store.Indexes<TripId, Trip> {
  fn add_keys(edit self, _id: TripId, trip: Trip) { @join_code.add_unique(trip.join_code) }
}

// Anyone can choose any name, so an organizer also sees the address, which has been confirmed.
pub data JoinRequest { email: Text, phone: Phone }

pub type TripRole = organizer | chaperone

// Someone's place on one trip. Their phone number may be blank.
pub data Adult { role: TripRole, phone: Phone = "" }

pub data AdultIndexes { user: store.Index<UserId> }

pub AdultIndexes is store.Indexes<(TripId, UserId), Adult> {
  fn add_keys(edit self, key: (TripId, UserId), _adult: Adult) { @user.add(key.1) }
}

// ## Pupils

// Who has a pupil. There's room for just one adult, and for just one open handover.
pub data Pupil { adult_id: UserId, handover: Handover? = none }
  where handover?.receiver_id != adult_id

// An offer that's still open. Each has its own id, so a late answer can't be taken for an answer to
// a newer one.
pub data Handover { id: Text, receiver_id: UserId, offered_at: Moment }

pub data PupilIndexes {
  adult: store.Index<(TripId, UserId)>,
  receiver: store.Index<(TripId, UserId)>,
}

pub PupilIndexes is store.Indexes<(TripId, PupilId), Pupil> {
  fn add_keys(edit self, key: (TripId, PupilId), pupil: Pupil) {
    @adult.add((key.0, pupil.adult_id))
    if pupil.handover is some(handover) { @receiver.add((key.0, handover.receiver_id)) }
  }
}

// Who a pupil is. The description helps an adult who doesn't know them to pick them out.
pub data Profile {
  name: PupilName,
  description: Note = "",
  care_note: Note = "",
  collectors: Collectors = [],
}

// A pupil who has gone home has this in place of their Pupil. Each has its own id, which sorts
// after earlier ones, so a late take-back can't be taken for one of a newer sign-out.
pub data SignOut {
  id: Text,
  adult_id: UserId,
  adult_name: RecordedName = none,
  at: Moment,
  collector: Collector,
}

// ## Rolls

pub data Roll {
  place: Place,
  called_by: UserId,
  caller_name: RecordedName = none,
  began: Moment,
  status: RollStatus = :open,
}

pub type RollStatus =
  | open
  | complete(ended: Moment)
  | incomplete(ended: Moment, missed: List<PupilId>)

pub data RollIndexes { open: store.Index<TripId> }

pub RollIndexes is store.Indexes<(TripId, RollNumber), Roll> {
  // The key is unique, so a trip can't have two rolls open.
  fn add_keys(edit self, key: (TripId, RollNumber), roll: Roll) {
    if roll.status is :open { @open.add_unique(key.0) }
  }
}

pub data Tick { adult_id: UserId, at: Moment }

// ## The log

// Something that an adult did about a pupil.
pub data Entry {
  pupil_id: PupilId,
  adult_id: UserId,
  adult_name: RecordedName = none,
  other_name: RecordedName = none,  // that of the event's other adult, if it has one
  at: Moment,
  event: Event,
}

pub type Event =
  | listed(adult_id: UserId)
  | offered(receiver_id: UserId)
  | accepted(giver_id: UserId)
  | declined
  | withdrawn
  | ticked(roll: RollNumber)
  | unticked(roll: RollNumber)
  | spotted
  | taken_off(reason: Text)
  | renamed(Private<Renaming>)
  | collectors_changed
  | signed_out(Collector)
  | sign_out_taken_back

// Whom the event names, besides the adult who did it.
pub fn Event.other_adult(self) -> UserId? {
  if self is :listed(id) | :offered(id) | :accepted(id) { id } else { none }
}

// Like a profile, this belongs to its trip.
pub data Renaming { old_name: PupilName, new_name: PupilName }

pub data EntryIndexes { pupil: store.Index<(TripId, PupilId)> }

pub EntryIndexes is store.Indexes<(TripId, Text), Entry> {
  fn add_keys(edit self, key: (TripId, Text), entry: Entry) { @pupil.add((key.0, entry.pupil_id)) }
}
