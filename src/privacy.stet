// Proves that a pupil's care note and collectors reach those who may see them, and make no
// difference to what's read for anyone else. main.stet claims that a reply has no other way to a
// profile. Nothing calls this code.
import calls { CallError }
import server/backend { User }
import server/private_rows { Private }
import ../share/collecting { Collectors }
import ./access
import ./state { Note, Profile, PupilName, State }

// A refusal could give them away too.
type Outcome<T> = replied(T) | refused(CallError)

fn outcome<T>(call: fn() -> T fails CallError) -> Outcome<T> {
  :replied(call() catch refusal { return :refused(refusal) })
}

fn reads(
  db: State,
  user: User,
  trip_id: Str,
  pupil_id: Str,
) -> (Outcome<Profile>, Outcome<PupilName>) {
  (
    outcome(() => access.profile(db, access.adult(db, user, trip_id), pupil_id)),
    outcome(() => access.pupil_name(db, access.adult(db, user, trip_id), pupil_id)),
  )
}

// This doesn't ask access.stet, or a slip there would change the rule along with the code.
fn may_read_note_and_collectors(db: State, user_id: Str, trip_id: Str, pupil_id: Str) -> Bool {
  adult = db.adults.get((trip_id, user_id)) else return false
  pupil = db.pupils.get((trip_id, pupil_id)) else return false
  adult.role is :organizer or pupil.adult_id == user_id or pupil.handover?.receiver_id == user_id
}

// `hidden` and `asked` are each the id of a trip and of a pupil, and may be the same.
pub fn note_and_collectors_stay_hidden(
  edit db: State,
  user: User,
  hidden: (Text, Text),
  profile: Profile,
  other_note: Note,
  other_collectors: Collectors,
  asked: (Text, Text),
) -> ProofOnly<Bool> fails nothing {
  claim result

  if may_read_note_and_collectors(db, user.id, hidden.0, hidden.1) { return proof_only(true) }
  db.profiles.put(hidden, Private(hidden.0, profile))
  first = reads(db, user, asked.0, asked.1)
  other = Profile { ..profile, care_note: other_note, collectors: other_collectors }
  db.profiles.put(hidden, Private(hidden.0, other))
  second = reads(db, user, asked.0, asked.1)
  proof_only(identical(first, second))
}

// The claim above would be content if nobody were ever told of an allergy, or who may collect.
pub fn note_and_collectors_are_given(
  edit db: State,
  user: User,
  key: (Text, Text),
  profile: Profile,
) -> ProofOnly<Bool> fails nothing {
  claim result

  if not may_read_note_and_collectors(db, user.id, key.0, key.1) { return proof_only(true) }
  db.profiles.put(key, Private(key.0, profile))
  proof_only(reads(db, user, key.0, key.1).0 is :replied(given) and given == profile)
}
