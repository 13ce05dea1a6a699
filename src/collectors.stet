// An organizer says who may collect each pupil.
import calls { Edit }
import unicode
import server/backend { Tx, User }
import server/private_rows { Private }
import ../share/collecting { Collector, Collectors }
import ./access { Viewer }
import ./log
import ./pupils { reading_key, shows_nothing, tidy_name }
import ./state { Profile, State }

// The text has the entries, separated by new lines, commas or tabs.
export mutation update(
  user: User,
  edit db: State,
  edit tx: Tx,
  trip_id: Text,
  pupil_id: Text,
  change: Edit<Text>,
) -> Text {
  viewer = access.organizer(db, user, trip_id)
  typed = change.over(collecting.as_typed(access.profile(db, viewer, pupil_id).collectors))
  collectors = read_entries(typed) catch Mistake(mistake) { fail calls.invalid(mistake.why) }
  save(edit db, edit tx, viewer, pupil_id, collectors)
  collecting.as_typed(collectors)
}

fn save(edit db: State, edit tx: Tx, viewer: Viewer, pupil_id: Str, collectors: Collectors) {
  profile = access.profile(db, viewer, pupil_id)
  if collectors == profile.collectors { return }
  db.profiles.put(viewer.key(pupil_id), Private(viewer.trip_id, Profile { ..profile, collectors }))
  log.record(edit db, edit tx, viewer, pupil_id, :collectors_changed)
}

// ## Reading what was typed

type Mistake { why: Text }

fn read_entries(typed: Str) -> Collectors {
  var entries = List<Collector>(), seen = Set<Text>()
  for part in unicode.split_where(typed, c => c is '\n' | ',' | '\t') {
    if shows_nothing(part) { continue }
    name = tidy_name(part) else fail Mistake { why: "Keep each entry to 60 characters." }
    key = reading_key(name)
    if seen.add(key) {
      entries.push(if key == "alone" { :alone } else { :person(name) })
    }
  }

  Collectors.of(entries) else fail Mistake { why: "A pupil can have up to six entries." }
}
