// What has happened on a trip, in sentences.
import server/backend { User }
import ../share/collecting { Collector }
import ./access { Viewer }
import ./account { name_of, name_then }
import ./rolls { RollSummary }
import ./state { Entry, RecordedName, State }

// The text never changes, so `new_names` says what its adults have come to be called.
pub data Line { key id: Text, at: Moment, text: Text, new_names: Text }

// The newest line comes first. `older` is what to pass as `before` for the next page.
pub data Lines { lines: List<Line>, older: Text? }

const page_size = 50

export query of_pupil(
  user: User,
  db: State,
  trip_id: Text,
  pupil_id: Text,
  before: Text?,
) -> Lines {
  viewer = access.adult(db, user, trip_id)
  newest_first = access.pupil_log(db, viewer, pupil_id)
  page =
    newest_first.page(before else "", page_size, (key, entry) => line_for(db, viewer, key.1, entry))
  Lines { lines: page.items, older: page.next }
}

// The log without its listings, changes of collectors, ticks and sightings, which would bury the
// rest.
export query moves(user: User, db: State, trip_id: Text, before: Text?) -> Lines {
  viewer = access.adult(db, user, trip_id)
  newest_first = access.trip_log(db, viewer)
  page = newest_first.page(before else "", page_size, (key, entry) => {
    if entry.event is :listed(_) | :collectors_changed | :ticked(_) | :unticked(_) | :spotted {
      return none
    }

    some(line_for(db, viewer, key.1, entry))
  })

  Lines { lines: page.items, older: page.next }
}

fn line_for(db: State, viewer: Viewer, id: Str, entry: Entry) -> Line {
  adult = name_then(db, entry.adult_id, entry.adult_name)
  pupil = access.pupil_name(db, viewer, entry.pupil_id)
  text: Text = match entry.event {
    :listed(adult_id) => {
      listed = name_at(db, viewer, entry.pupil_id, id)
      "{adult} listed {listed} with {name_then(db, adult_id, entry.other_name)}"
    }
    :offered(receiver_id) =>
      "{adult} offered {pupil} to {name_then(db, receiver_id, entry.other_name)}"
    :accepted(giver_id) =>
      "{adult} accepted {pupil} from {name_then(db, giver_id, entry.other_name)}"
    :declined => "{adult} declined to take {pupil}"
    :withdrawn => "{adult} withdrew the offer of {pupil}"
    :ticked(roll) => "{adult} ticked {pupil} in roll {roll}"
    :unticked(roll) => "{adult} took back {pupil}'s tick in roll {roll}"
    :spotted => "{adult} saw {pupil}"
    :taken_off(reason) => "{adult} took {pupil} off the list: {reason}"
    :renamed(stored) => {
      names = access.renaming(viewer, stored)
      "{adult} renamed {names.old_name} to {names.new_name}"
    }
    :collectors_changed =>
      "{adult} changed who may collect {name_at(db, viewer, entry.pupil_id, id)}"
    :signed_out(collector) => sign_out_line(adult, pupil, collector)
    :sign_out_taken_back => "{adult} took back {pupil}'s sign-out"
  }

  Line { id, at: entry.at, text, new_names: new_names(db, entry) }
}

fn new_names(db: State, entry: Entry) -> Text {
  var adults: List<(Text, RecordedName)> = [(entry.adult_id, entry.adult_name)]
  if entry.event.other_adult() is some(id) and id != entry.adult_id {
    adults.push((id, entry.other_name))
  }

  adults
    .map(((id, recorded)) => (name_then(db, id, recorded), name_of(db, id)))
    .filter(((was, now)) => was != now)
    .map(((was, now)) => Text("{was} is now called {now}."))
    .join(" ")
}

pub fn sign_out_line(adult: Str, pupil: Str, collector: Collector) -> Text {
  match collector {
    :person(name) => "{adult} signed {pupil} out to {name}"
    :alone => "{adult} signed {pupil} out to go home alone"
  }
}

// The name that a pupil had when that entry was made. Only their listing, their renames and changes
// of collectors can come before a rename, so no other line needs this.
fn name_at(db: State, viewer: Viewer, pupil_id: Str, entry_id: Str) -> Text {
  var name: Text = access.pupil_name(db, viewer, pupil_id)
  for row in access.pupil_log(db, viewer, pupil_id) {
    if row.key().1 == entry_id { break }
    if row.value().event is :renamed(stored) { name = access.renaming(viewer, stored).old_name }
  }

  name
}

pub data ListedRoll { roll: RollSummary, uncounted_names: List<Text> }

// The newest roll comes first. `older` is what to pass as `newest` for the next page.
pub data RollPage { rolls: List<ListedRoll>, older: PageStart? }

// The number of a page's newest roll.
pub type PageStart = Int where it >= 1

const rolls_per_page = 20

// With no `newest`, the page begins at the latest roll.
export query roll_page(user: User, db: State, trip_id: Text, newest: PageStart?) -> RollPage {
  // However long the trip has gone on, a phone isn't sent more than this.
  claim if succeeds { result.rolls.size <= 20 }

  // A page goes back one roll at a time, and the next one begins where it stops.
  spec top = min(newest else db.rolls.count_under(trip_id), db.rolls.count_under(trip_id))
  claim if succeeds { result.rolls.size == min(top, 20) }
  claim if succeeds {
    every i, listed in result.rolls { rolls.sums_up(db, trip_id, top - i, listed.roll) }
  }

  claim if succeeds {
    if top > 20 { result.older == top - 20 } else { result.older is none }
  }

  viewer = access.adult(db, user, trip_id)
  latest = db.rolls.count_under(trip_id)
  first = min(newest else latest, latest)
  RollPage {
    rolls: List.filled_by(min(first, rolls_per_page), i => listed_roll(db, viewer, first - i)),
    older: PageStart.of(first - rolls_per_page),
  }
}

fn listed_roll(db: State, viewer: Viewer, number: Int) -> ListedRoll {
  roll = rolls.summary(db, viewer, number) else panic("rolls are numbered in turn")
  names: List<Text> = roll.uncounted.map(id => Text(access.pupil_name(db, viewer, id)))
  ListedRoll { roll, uncounted_names: names.sorted() }
}
