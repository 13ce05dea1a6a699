// An organizer's list of pupils.
import calls { Edit, Seen }
import server/backend { Tx, User }
import server/private_rows { Private }
import ./access { Viewer }
import ./log
import ./rules
import ./state { Note, Profile, Pupil, PupilName, Renaming, State }
import ./team
import ./typed_text { lines_of, reading_key, shows_nothing, tidy }

// Every adult's phone is sent the whole list, so it can't be endless.
const max_pupils = 500

pub data PupilDetails { name: PupilName, description: Note, care_note: Note }

pub type Reason = Text
  where not it.is_blank() and it.char_count() <= 200, "Give a reason, in up to 200 characters."

pub fn details_of(db: State, viewer: Viewer, pupil_id: Str) -> PupilDetails {
  Profile { name, description, care_note, collectors: _ } = access.profile(db, viewer, pupil_id)
  PupilDetails { name, description, care_note }
}

// `names` has one on each line. With no `adult_id`, they're shared out among all the adults.
export mutation add(
  user: User,
  edit db: State,
  edit tx: Tx,
  trip_id: Text,
  names: Text,
  adult_id: Text?,
) {
  viewer = access.organizer(db, user, trip_id)
  places_taken = db.pupils.count_under(trip_id) + db.sign_outs.count_under(trip_id)
  new_names = read_names(names, room: max_pupils - places_taken)
  check_distinct(names_in_use(db, viewer), new_names, field: "names")
  for name in new_names {
    // Those who were already listed are left as they were.
    invariant every key: (Text, Text) {
      (old db).pupils.row(key) is none or identical(db.pupils.row(key), (old db).pupils.row(key))
    }

    invariant every key: (Text, Text) {
      (old db).profiles.row(key) is none
        or identical(db.profiles.row(key), (old db).profiles.row(key))
    }

    invariant every key: (Text, Text) {
      rules.collectors_of(db, key.0, key.1) == rules.collectors_of(old db, key.0, key.1)
    }

    // Each entry that's been added is a listing, and stays true.
    invariant every key: (Text, Text) {
      identical(db.log.row(key), (old db).log.row(key))
        or (db.log.row(key) is some(entry)
          and entry.event is :listed(_)
          and rules.has_happened(old db, db, key.0, entry))
    }

    given_to = adult_id else least_busy_adult(db, viewer)
    _ = access.teammate(db, viewer, given_to)
    pupil_id = tx.new_id()
    db.pupils.insert(viewer.key(pupil_id), Pupil { adult_id: given_to })
    db.profiles.insert(viewer.key(pupil_id), Private(trip_id, Profile { name }))
    log.record(edit db, edit tx, viewer, pupil_id, :listed(given_to))
  }
}

fn least_busy_adult(db: State, viewer: Viewer) -> Text {
  team.teammates(db, viewer).min_by(adult => adult.pupil_count)?.id
    else panic("the viewer is on the trip")
}

export mutation update(
  user: User,
  edit db: State,
  edit tx: Tx,
  trip_id: Text,
  pupil_id: Text,
  change: Edit<PupilDetails>,
) -> PupilDetails {
  viewer = access.organizer(db, user, trip_id)
  saved = details_of(db, viewer, pupil_id)
  var details = change.over(saved)

  // A name that an earlier release accepted mustn't keep a care note from being saved.
  if details.name != saved.name {
    details.name = read_name(details.name) else fail calls.invalid("Enter a name.", field: "name")
  }

  if details.name != saved.name {
    names = Renaming { old_name: saved.name, new_name: details.name }
    check_renaming(db, viewer, pupil_id, names)
    log.record(edit db, edit tx, viewer, pupil_id, :renamed(Private(trip_id, names)))
  }

  PupilDetails { name, description, care_note } = details
  profile = Profile { ..access.profile(db, viewer, pupil_id), name, description, care_note }
  db.profiles.put(viewer.key(pupil_id), Private(trip_id, profile))
  details
}

fn check_renaming(db: State, viewer: Viewer, pupil_id: Str, names: Renaming) {
  Renaming { old_name, new_name } = names
  if db.rolls.count_under(viewer.trip_id) != 0 {
    fail calls.invalid(
      "A roll has been called, so the name has to stay {old_name}. Add another child as a new pupil."
    )
  }

  if db.was_offered_or_seen(viewer.trip_id, pupil_id) {
    fail calls.invalid(
      "{old_name} has been offered or seen, so the name has to stay. Add another child as a new pupil."
    )
  }

  if db.was_signed_out(viewer.trip_id, pupil_id) {
    fail calls.invalid(
      "{old_name} has been signed out before, so the name has to stay. Add another child as a new pupil."
    )
  }

  check_distinct(names_in_use(db, viewer).filter(it => it != old_name), [new_name], field: none)
}

// `seen_adult_id` is the adult that the organizer believes has the pupil.
export mutation take_off(
  user: User,
  edit db: State,
  edit tx: Tx,
  trip_id: Text,
  pupil_id: Text,
  seen_adult_id: Seen<Text>,
  reason: Reason,
) {
  // No child vanishes from a count that's under way.
  claim if succeeds {
    every number: Int { db.rolls.row((trip_id, number))?.status is not some(:open) }
  }

  viewer = access.organizer(db, user, trip_id)
  pupil = access.pupil(db, viewer, pupil_id, :see)
  name = access.pupil_name(db, viewer, pupil_id)
  seen_adult_id.check_unchanged(
    pupil.adult_id,
    message: "{name} has just moved to another adult. Check, and try again.",
  )
  if db.has_open_roll(trip_id) {
    fail calls.invalid("Nobody can be taken off the list during a roll. End the roll first.")
  }

  if pupil.handover is not none {
    fail calls.invalid("{name} is in the middle of a handover. Settle that first.")
  }

  db.pupils.remove(viewer.key(pupil_id))
  db.profiles.put(viewer.key(pupil_id), Private(trip_id, Profile { name }))
  log.record(edit db, edit tx, viewer, pupil_id, :taken_off(reason))
}

// ## Names

pub fn read_name(typed: Str) -> PupilName? { PupilName.of(try tidy(typed)) }

pub fn read_names(text: Str, room: Int) -> List<PupilName> {
  lines = lines_of(text).filter(line => not shows_nothing(line))
  if lines.is_empty() {
    fail calls.invalid("Enter at least one name.", field: "names")
  }

  if lines.size > room {
    fail calls.invalid("A trip can have up to {max_pupils} pupils.", field: "names")
  }

  lines.map(line => {
    read_name(line) else fail calls.invalid(
      "“{line.first_bytes(20)}…” is too long. Put each name on a line of its own.",
      field: "names",
    )
  })
}

fn names_in_use(db: State, viewer: Viewer) -> List<PupilName> {
  access.pupils(db, viewer).map(((id, _)) => access.pupil_name(db, viewer, id))
}

pub fn is_name_in_use(db: State, viewer: Viewer, name: Str) -> Bool {
  key = reading_key(name)
  names_in_use(db, viewer).any(it => reading_key(it) == key)
}

// If two pupils had the same name, an adult could tick one on seeing the other.
pub fn check_distinct(in_use: [PupilName], new_names: [PupilName], field: Str?) {
  var taken = Set.of(in_use.map(name => reading_key(name)))
  for name in new_names {
    if not taken.add(reading_key(name)) {
      fail calls.invalid(
        "Two pupils would be called {name}. Add an initial to tell them apart.",
        field: field,
      )
    }
  }
}
