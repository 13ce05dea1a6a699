import calls { Edit }
import sim
import tasks
import test_tabs { css }
import server/scenarios { wait }
import ./history
import ./main { play }
import ./pupils { PupilDetails }
import ./sightings
import ./state { PupilName }
import ./zoo { Zoo, inhaler, zoo_in_a_roll, zoo_trip, zoo_without_pupils }

with scenarios

// Returns the words that it's refused with, if it is.
fn rename(trip: Zoo, name: Str, typed: Str) -> Text? {
  details = PupilDetails {
    ..trip.pupil(name).details,
    name: PupilName.of(typed) else panic("that isn't a name"),
  }

  trip.describe(name, details) catch refusal { return refusal.message }
  none
}

fn has_to_stay(name: Str) -> Text {
  "{name} has been offered or seen, so the name has to stay. Add another child as a new pupil."
}

test "a child who is typed over another's name doesn't get their handover or their sighting" {
  play(() => {
    trip = zoo_trip()
    trip.bo.send(trip.offer("Ava", trip.cy))
    trip.cy.send(trip.accept("Ava"))
    refusal = rename(trip, "Ava", "Eve")
    expect trip.handovers() == ["Cy accepted Ava from Bo", "Bo offered Ava to Cy"]
    expect refusal == has_to_stay("Ava")
  })
}

const eve = PupilDetails { name: "Eve", description: "", care_note: "" }

test "a child who is typed over another's name doesn't get their tick" {
  play(() => {
    trip = zoo_in_a_roll()
    trip.bo.send(trip.tick("Ava"))
    trip.describe("Ava", eve) catch refusal { expect refusal.kind is :invalid }
    ticked = trip.board(trip.bo).pupils.filter(it => it.ticked_by is not none)
    expect ticked.map(it => it.details.name) == ["Ava"]
  })
}

test "an ended roll goes on naming the child whom it missed, even if another is typed over them" {
  play(() => {
    trip = zoo_in_a_roll()
    for name in ["Ava", "Ben", "Cal"] { trip.bo.send(trip.tick(name)) }
    trip.ann.send(trip.end_roll_early(1))
    trip.describe("Dee", eve) catch refusal { expect refusal.kind is :invalid }
    expect trip.bo.client.send(Server.history.roll_page(trip.id, none)).rolls[0].uncounted_names
      == ["Dee"]
  })
}

test "a pupil can't be renamed to another's name" {
  play(() => {
    trip = zoo_trip()
    expect trip.describe("Ben", inhaler) fails e
      and e.message.starts_with("Two pupils would be called Ava.")
  })
}

test "a pupil can be given another spelling of their own name, but not of another's" {
  play(() => {
    trip = zoo_trip()
    expect rename(trip, "Ava", "AVA") is none
    expect rename(trip, "Ben", "a\u{200b}va")
      == "Two pupils would be called a\u{200b}va. Add an initial to tell them apart."
    expect trip.handovers() == ["Ann renamed Ava to AVA"]
    expect trip.who_has_whom() == "AVA: Bo, Ben: Bo, Cal: Bo, Dee: Cy"
  })
}

test "swapping two names shows in History" with test_tabs {
  play(() => {
    trip = zoo_trip()
    for (name, typed) in [("Ava", "Eve"), ("Dee", "Ava"), ("Eve", "Dee")] {
      expect rename(trip, name, typed) is none
    }

    bo = trip.open(trip.bo, "/history")
    expect not bo.is_visible("Everyone is still with their first adult.")
    expect bo.texts(css(".timeline p"))
      == ["Ann renamed Eve to Dee", "Ann renamed Dee to Ava", "Ann renamed Ava to Eve"]
  })
}

test "each rename is logged, and earlier lines keep the name that they had" with test_tabs {
  play(() => {
    trip = zoo_trip()
    ann = trip.open(trip.ann, "/pupils/{trip.pupil("Ava").id}")
    for name in ["Eva", "Eve"] {
      for press in ["Edit", "Name and notes"] { ann.click(press) }
      ann.type("Name", name)
      ann.click("Save")
    }

    renames: List<Text> = ["Ann renamed Eva to Eve", "Ann renamed Ava to Eva"]
    expect ann.texts(css(".timeline p")) == renames + ["Ann listed Ava with Bo"]
    expect ann.texts(css("main h1, .whereabouts h2, .whereabouts p"))
      == ["Eve", "With Bo", "Not seen yet"]
    ann.click("History")
    expect ann.texts(css(".timeline p")) == renames
  })
}

test "a pupil who has been offered or seen keeps their name, but their notes can change" {
  play(() => {
    trip = zoo_trip()
    trip.bo.send(trip.offer("Ava", trip.cy))
    trip.bo.send(trip.withdraw("Ava"))
    trip.cy.send(trip.report("Ben"))
    for name in ["Ava", "Ben"] { expect rename(trip, name, "Eve") == has_to_stay(name) }

    ava = trip.pupil("Ava").id
    lines = trip.history_of(ava)
    trip.describe("Ava", inhaler)
    expect trip.pupil("Ava").details == inhaler and trip.history_of(ava) == lines
    expect rename(trip, "Cal", "Callum") is none

    trip.ann.send(trip.call_roll(1, "Gate"))
    expect rename(trip, "Ava", "Eve")
      == "A roll has been called, so the name has to stay Ava. Add another child as a new pupil."
  })
}

test "a name can be corrected until a roll is called, and the notes can be after that too"
    with test_tabs {
  play(() => {
    trip = zoo_trip()
    ann = trip.open(trip.ann, "/pupils/{trip.pupil("Ben").id}")
    for press in ["Edit", "Name and notes"] { ann.click(press) }
    ann.type("Name", "Benji")
    ann.click("Save")

    trip.ann.send(trip.call_roll(1, "Gate"))
    wait(2s)
    for press in ["Edit", "Name and notes"] { ann.click(press) }
    ann.type("Name", "Eve")
    ann.type("Care note", "No nuts")
    ann.click("Save")
    expect ann.is_visible(
      "A roll has been called, so the name has to stay Benji. Add another child as a new pupil."
    )
    ann.type("Name", "Benji ")
    ann.click("Save")
    expect ann.texts(css("main h1, .care-note")) == ["Benji", "No nuts"]
  })
}

test "if a pupil is renamed just as they're seen, the rename comes first or is refused" (
  _order: sim.Seed,
) {
  set_time_limit(5m)
  play(() => {
    trip = zoo_trip()
    ava = trip.pupil("Ava")
    change = Edit.of(ava.details, PupilDetails { ..ava.details, name: "Eva" })
    requests = [
      trip.ann.client.new_call(Server.pupils.update(trip.id, ava.id, change)),
      trip.cy.client.new_call(Server.sightings.report(trip.id, ava.id)),
    ]

    statuses = simulate(only: [], () => tasks.map_index(2, i => requests[i].send().status()))
    if statuses == [200, 200] {
      expect trip.history_of(ava.id)
        == ["Cy saw Eva", "Ann renamed Ava to Eva", "Ann listed Ava with Bo"]
    } else {
      expect statuses == [400, 200]
      expect trip.history_of(ava.id) == ["Cy saw Ava", "Ann listed Ava with Bo"]
    }
  })
}

// ## Any morning

// There are more names than pupils, so that one can pass from pupil to pupil.
type Name = ava | ben | cal | dee
type Press = edit_notes | offer | hand_over | report | list_afresh

// `lines` is the pupil's history as it was first worded, with the oldest first.
data Record { id: Text, name: Text, lines: List<Text>, is_offered_or_seen: Bool = false }

fn listed(trip: Zoo, name: Str) -> Record {
  trip.ann.send(trip.list(name, trip.bo))
  Record { id: trip.pupil(name).id, name, lines: ["Ann listed {name} with Bo"] }
}

fn Record.try_name(edit self, trip: Zoo, typed: Str) {
  is_taken = trip.board(trip.ann).pupils.any(it => it.details.name == typed)
  refusal = rename(trip, @name, typed)
  if typed == @name {
    expect refusal is none
  } else if @is_offered_or_seen {
    expect refusal == has_to_stay(@name)
  } else if is_taken {
    expect refusal == "Two pupils would be called {typed}. Add an initial to tell them apart."
  } else {
    expect refusal is none
    @lines.push("Ann renamed {@name} to {typed}")
    @name = typed
  }
}

fn Record.apply(edit self, trip: Zoo, press: Press) {
  name = copy @name
  match press {
    :edit_notes =>
      trip.describe(name, PupilDetails { ..trip.pupil(name).details, care_note: "No nuts" })
    :offer => {
      trip.ann.send(trip.offer(name, trip.ann))
      trip.ann.send(trip.decline(name))
      @lines += ["Ann offered {name} to Ann", "Ann declined to take {name}"]
    }
    :hand_over => {
      for (from, to) in [(trip.bo, trip.cy), (trip.cy, trip.bo)] {
        from.send(trip.offer(name, to))
        to.send(trip.accept(name))
      }

      @lines += ["Bo offered {name} to Cy", "Cy accepted {name} from Bo"]
      @lines += ["Cy offered {name} to Bo", "Bo accepted {name} from Cy"]
    }
    :report => {
      trip.cy.send(Server.sightings.report(trip.id, @id))
      @lines.push("Cy saw {name}")
    }
    :list_afresh => {
      trip.ann.send(trip.take_off(name, reason: "Wrong child"))
      @lines.push("Ann took {name} off the list: Wrong child")
    }
  }

  if press is :offer | :hand_over | :report { @is_offered_or_seen = true }
}

// Each step tries two names on one of the two pupils, and then presses something else.
test "no line of a pupil's history is ever reworded, and every rename adds one" (
  steps: [(Bool, [Name; 2], Press); 6],
) {
  set_time_limit(5m)
  play(() => {
    trip = zoo_without_pupils()
    var records: List<Record> = [listed(trip, "ava"), listed(trip, "ben")]
    for (is_second, names, press) in steps {
      at = if is_second { 1 } else { 0 }
      for name in names { records[at].try_name(trip, name.name) }
      records[at].apply(trip, press)
      if press is :list_afresh {
        records.push(listed(trip, records[at].name))
        records.swap(at, records.size - 1)
      }

      for record in records { expect trip.history_of(record.id).reversed() == record.lines }
    }
  })
}
