// An organizer says who may collect each pupil.
import calls { Edit }
import unicode
import server/backend { Tx, User }
import server/private_rows { Private }
import ../share/collecting { Collector, CollectorName, Collectors }
import ./access { Viewer }
import ./log
import ./pupils
import ./rules
import ./state { Profile, PupilName, State }
import ./typed_text { is_line_break, lines_of, reading_key, shows_nothing, tidy }

// The text has the entries, separated by new lines, commas or tabs.
export mutation update(
  user: User,
  edit db: State,
  edit tx: Tx,
  trip_id: Text,
  pupil_id: Text,
  change: Edit<Text>,
) -> Text {
  viewer = access.organizer(db, user, trip_id)
  typed = change.over(collecting.as_typed(access.profile(db, viewer, pupil_id).collectors))
  collectors = read_entries(typed) catch Mistake(mistake) { fail calls.invalid(mistake.why) }
  save(edit db, edit tx, viewer, pupil_id, collectors)
  collecting.as_typed(collectors)
}

spec fn keeps_name(before: State, after: State, key: (Text, Text)) -> Bool {
  rules.opened(after.profiles.get(key), key.0)?.name
    == rules.opened(before.profiles.get(key), key.0)?.name
}

// Each line replaces one pupil's entries, as in "Ava: Sam Reed, Jo Reed".
export mutation paste(user: User, edit db: State, edit tx: Tx, trip_id: Text, lines: Text) {
  viewer = access.organizer(db, user, trip_id)
  listed = access.pupils(db, viewer).map(((id, _)) => (id, access.pupil_name(db, viewer, id)))
  pasted = read_paste(lines, listed)
  for pupil_id, collectors in pasted {
    invariant every key: (Text, Text) { keeps_name(old db, db, key) }
    invariant every key: (Text, Text) {
      rules.collectors_of(db, key.0, key.1) == rules.collectors_of(old db, key.0, key.1)
        or rules.logs_collectors(old db, db, key)
    }

    // No pupil comes twice, so each entry that's been added stays true.
    invariant every key: (Text, Text) {
      identical(db.profiles.row(key), (old db).profiles.row(key))
        or (key.0 == trip_id and not _rest.has(key.1))
    }

    invariant every key: (Text, Text) {
      identical(db.log.row(key), (old db).log.row(key))
        or (key.0 == trip_id
          and db.log.row(key) is some(entry)
          and entry.event is :collectors_changed
          and not _rest.has(entry.pupil_id)
          and rules.has_happened(old db, db, key.0, entry))
    }

    save(edit db, edit tx, viewer, pupil_id, collectors)
  }
}

fn save(edit db: State, edit tx: Tx, viewer: Viewer, pupil_id: Str, collectors: Collectors) {
  claim keeps_name(old db, db, (viewer.trip_id, pupil_id))
  claim db.profiles.differs_only_at((old db).profiles, (viewer.trip_id, pupil_id))
  claim if succeeds and viewer.is_organizer() {
    rules.collectors_of(db, viewer.trip_id, pupil_id) == collectors
  }

  profile = access.profile(db, viewer, pupil_id)
  if collectors == profile.collectors { return }
  db.profiles.put(viewer.key(pupil_id), Private(viewer.trip_id, Profile { ..profile, collectors }))
  log.record(edit db, edit tx, viewer, pupil_id, :collectors_changed)
}

// ## Reading what was typed

type Mistake { why: Text }

// `listed` has each pupil's id and name, and the result is by id.
fn read_paste(text: Str, listed: [(Text, PupilName)]) -> Map<Text, Collectors> {
  var ids_by_name = Map<Text, List<Text>>(), found = Map<Text, Collectors>()
  for (id, name) in listed { ids_by_name.get_or_insert(reading_key(name), []).push(id) }
  for index, line in lines_of(text) {
    if shows_nothing(line) { continue }
    read_line(line, ids_by_name, edit found) catch mistake {
      fail calls.invalid("Line {index + 1}: {mistake.why}", field: "lines")
    }
  }

  found
}

fn read_line(line: Str, ids_by_name: Map<Text, List<Text>>, edit found: Map<Text, Collectors>) {
  (name, rest) = unicode.split_prefix_where(line, c => c is not ':' | '\t')
  if rest.is_empty() { fail Mistake { why: "Put a colon after the pupil's name." } }
  shown = pupils.read_name(name) else "that"
  ids = ids_by_name.get(reading_key(name))
    else fail Mistake { why: "Nobody on the list is called {shown}." }

  // An earlier release may have listed two names that now read the same.
  [id] = ids else fail Mistake { why: "Two pupils are called {shown}. Use their own pages." }
  if found.has(id) {
    fail Mistake { why: "{shown} is already on an earlier line." }
  }

  found[id] = read_entries(rest[1..])
}

fn read_entries(typed: Str) -> Collectors {
  var entries = List<Collector>(), seen = Set<Text>()
  for part in unicode.split_where(typed, c => is_line_break(c) or c is ',' | '\t') {
    words = tidy(part) else continue
    name = CollectorName.of(words) else fail Mistake { why: "Keep each entry to 60 characters." }
    key = reading_key(name)
    if seen.add(key) {
      entries.push(if key == "alone" { :alone } else { :person(name) })
    }
  }

  Collectors.of(entries) else fail Mistake { why: "A pupil can have up to six entries." }
}
