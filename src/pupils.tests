import server/rules as callers
import server/saved_state
import server/scenarios { kill, main_host, start }
import ./main { play }
import ./rolls
import ./state { database }
import ./zoo { Zoo, only_organizers, zoo_trip, zoo_without_pupils }

with scenarios

pub const inhaler = PupilDetails {
  name: "Ava",
  description: "Red coat",
  care_note: "Inhaler in her bag",
}

test "a pasted list is tidied" {
  expect read_names("  Ava\tKhan \r\n\n\u{a0}\nBen   Ode", room: 2) == ["Ava Khan", "Ben Ode"]
}

test "a list with a mistake in it adds nobody, and the refusal says what's wrong" {
  play(() => {
    trip = zoo_trip()
    mistakes: List<(Text, Text)> = [
      (" \n", "Enter at least one name."),
      ("Eve\nAVA", "Two pupils would be called AVA. Add an initial to tell them apart."),
      ("Zoë\nZOË", "Two pupils would be called ZOË. Add an initial to tell them apart."),
      (
        "Eve, ".repeat(20),
        "“Eve, Eve, Eve, Eve, …” is too long. Put each name on a line of its own.",
      ),
      (List.filled_by(497, n => "Pupil {n}").join("\n"), "A trip can have up to 500 pupils."),
    ]

    for (names, message) in mistakes {
      expect trip.ann.refusal(Server.pupils.add(trip.id, names, none)) == message
    }

    expect trip.ann.refusal(Server.pupils.add(trip.id, "Eve", "nobody"))
      == "That adult is no longer on the trip."
    expect trip.who_has_whom() == "Ava: Bo, Ben: Bo, Cal: Bo, Dee: Cy"
  })
}

test "a pupil who was pasted from a web page can't be listed again by typing their name" {
  play(() => {
    trip = zoo_without_pupils()
    trip.ann.send(Server.pupils.add(trip.id, "Ava\u{a0}Khan", trip.bo.id))
    expect trip.ann.refusal(Server.pupils.add(trip.id, "Ava Khan", trip.cy.id))
      == "Two pupils would be called Ava Khan. Add an initial to tell them apart."
  })
}

test "a name that differs only in its apostrophe, its hyphen or a NUL can't be listed again" {
  play(() => {
    trip = zoo_trip()
    look_alikes: List<(Text, Text)> = [
      ("'Alia Khan", "\u{2018}Alia Khan"),
      ("Sean O'Brien", "Sean O\u{2bc}Brien"),
      ("Mary-Jo", "Mary\u{2011}Jo"),
      ("Nul", "Nu\u{0}l"),
    ]

    for (listed, other) in look_alikes {
      trip.ann.send(Server.pupils.add(trip.id, listed, trip.bo.id))
      expect trip.ann.refusal(Server.pupils.add(trip.id, other, trip.bo.id))
        == "Two pupils would be called {other}. Add an initial to tell them apart."
    }

    trip.ann.send(Server.pupils.add(trip.id, "Mary Jo\nSean OBrien", trip.bo.id))
    trip.ann.send(trip.paste("\u{2018}Alia Khan: Sam Reed"))
    expect trip.entries("'Alia Khan") == "Sam Reed"
  })
}

test "a pasted line that shows nothing is skipped" {
  expect read_names("Ava\n{each("\u{200e}", "\u{200b}", " \u{ad}")}", room: 2) == ["Ava"]
}

test "a soft line break between two names lists two pupils" {
  play(() => {
    trip = zoo_without_pupils()
    trip.ann.send(Server.pupils.add(trip.id, "Eve\u{2029}Fay", trip.bo.id))
    expect trip.who_has_whom() == "Eve: Bo, Fay: Bo"
  })
}

test "sharing out fills the smallest groups first" {
  play(() => {
    trip = zoo_trip()
    trip.ann.send(Server.pupils.add(trip.id, "Eve\nFin\nGus\nHal\nIda", none))
    expect trip.board(trip.ann).adults.map(it => it.pupil_count) == [3, 3, 3]
  })
}

test "a chaperone can't change the list" {
  play(() => {
    trip = zoo_trip()
    ava = trip.pupil("Ava")
    expect trip.bo.refusal(Server.pupils.add(trip.id, "Eve", trip.bo.id)) == only_organizers
    expect trip.bo.refusal(trip.take_off("Ava")) == only_organizers
    expect trip.bo.client.send(
      Server.pupils.update(trip.id, ava.id, Edit.of(ava.details, inhaler))
    ) fails e and e.message == only_organizers
  })
}

test "a pupil can't be renamed to another's name" {
  play(() => {
    trip = zoo_trip()
    expect trip.describe("Ben", inhaler) fails e
      and e.message.starts_with("Two pupils would be called Ava.")
  })
}

test "a care note is only for organizers and the pupil's own adult" {
  play(() => {
    trip = zoo_trip()
    trip.describe("Ava", inhaler)
    for reader in [trip.ann, trip.bo] { expect trip.board(reader).pupils[0].details == inhaler }
    expect trip.board(trip.cy).pupils[0].details == PupilDetails { ..inhaler, care_note: "" }
  })
}

test "an adult can't leave or be removed until they have no pupils" {
  play(() => {
    trip = zoo_trip()
    removal = Server.team.remove(trip.id, trip.cy.id)
    for person in [trip.ann, trip.cy] {
      expect person.refusal(removal)
        == "Cy still has pupils. Another adult has to accept them first."
    }

    trip.ann.send(trip.take_off("Dee"))
    trip.cy.send(removal)
    expect trip.who_has_whom() == "Ava: Bo, Ben: Bo, Cal: Bo"
  })
}

// Lists a pupil with Bo while the server is stopped, as a release that allowed the name would have.
fn list_unchecked(trip: Zoo, name: PupilName) {
  kill()
  main_host().run_function(() => {
    with saved_state.Store = database.open(state.store_options) {
      database.change(callers.no_caller(), (db, tx) => {
        saved_state.act_as(edit tx, trip.ann.id)
        pupil_id = tx.new_id()
        db.pupils.insert((trip.id, pupil_id), Pupil { adult_id: trip.bo.id })
        db.profiles.insert((trip.id, pupil_id), Private(trip.id, Profile { name }))
      })
    }
  })

  start([])
}

test "look-alikes whom an earlier release listed are still ticked, handed over and edited" {
  play(() => {
    trip = zoo_without_pupils()
    names: List<PupilName> = ["'Alia Khan", "\u{2018}Alia Khan"]
    for name in names { list_unchecked(trip, name) }
    trip.ann.send(Server.rolls.call(trip.id, 1, "Gate"))
    for at, name in names {
      trip.bo.send(trip.tick(name))
      expect trip.roll().counted == at + 1
      trip.bo.send(trip.offer(name, trip.cy))
      trip.cy.send(trip.accept(name))
      trip.describe(name, PupilDetails { name, description: "", care_note: "Note" })
      trip.allow(name, "Mum {at}")
    }

    expect names.map(name => trip.entries(name)) == ["Mum 0", "Mum 1"]
    expect trip.board(trip.cy).pupils.map(it => (it.adult.name, it.details.care_note))
      == [("Cy", "Note"), ("Cy", "Note")]
    expect trip.ann.refusal(trip.paste("'Alia Khan: alone"))
      == "Line 1: Two pupils are called 'Alia Khan. Use their own pages."
  })
}

// ## Every way to end a line

pub table LineEnd | text: Str {
  line_feed       | "\n"
  windows         | "\r\n"
  carriage_return | "\r"
  vertical_tab    | "\u{b}"
  form_feed       | "\u{c}"
  next_line       | "\u{85}"
  line            | "\u{2028}"
  paragraph       | "\u{2029}"
}

test "each line lists one pupil, however it ends" (ends: [LineEnd; 4]) {
  expect read_names("Eve{ends[0].text}Fay{ends[1].text}{ends[2].text}Gus{ends[3].text}", room: 3)
    == ["Eve", "Fay", "Gus"]
}

// ## One name, written in different ways

pub table Gap | text: Str {
  space       | " "
  columns     | " \t"
  no_break    | "\u{a0}"
  narrow      | "\u{202f}"
  ideographic | "\u{3000}"
}

pub table Mark | text: Str {
  unmarked     | ""
  zero_width   | "\u{200b}"
  direction    | "\u{200e}"
  soft_hyphen  | "\u{ad}"
  byte_order   | "\u{feff}"
  nul          | "\u{0}"
  escape       | "\u{1b}"
}

const apostrophes: [Str; 8] = [
  "'",
  "`",
  "\u{b4}",
  "\u{2bb}",
  "\u{2bc}",
  "\u{2018}",
  "\u{2019}",
  "\u{2032}",
]

const hyphens: [Str; 8] = [
  "-",
  "\u{2010}",
  "\u{2011}",
  "\u{2012}",
  "\u{2013}",
  "\u{2014}",
  "\u{2015}",
  "\u{2212}",
]

// Every control character that isn't a space or a line break.
pub fn silent_controls() -> List<Text> {
  List
    .filled_by(0xa0, code => code)
    .filter(code => code is 0..=8 | 0xe..=0x1f | 0x7f..=0x84 | 0x86..=0x9f)
    .map(code => Text("{Char(u8(code))}"))
}

pub data Spelling {
  is_capitals: Bool,
  is_composed: Bool,
  apostrophe: Int where 0 <= it < 8,
  hyphen: Int where 0 <= it < 8,
  gap: Gap,
  mark: Mark,
  mark_at: u8,
}

pub fn Spelling.of_name(self, initial: Str) -> Text {
  var name: Text = if @is_capitals {
    "İPEK-IŞIK O'NEIL {initial}"
  } else {
    "İpek-Işık O'Neil {initial}"
  }

  if not @is_composed { name = unicode.nfd(name) }
  name = name.replace("'", apostrophes[@apostrophe]).replace("-", hyphens[@hyphen])
  name = name.replace(" ", @gap.text)
  start = name.first_bytes(Int(@mark_at) % (name.size + 1))
  "{start}{@mark.text}{name[start.size..]}"
}

test "two names clash just when they read the same, however each is written" (
  first: Spelling,
  second: Spelling,
) {
  listed = read_names(first.of_name("E"), room: 1)
  expect check_distinct(listed, read_names(second.of_name("E"), room: 1), field: none) fails _
  for other in ["É", "F"] {
    check_distinct(listed, read_names(second.of_name(other), room: 1), field: none)
  }
}

test "no control character tells two names apart, or is a name by itself" {
  for mark in silent_controls() {
    expect check_distinct(["Nul"], read_names("Nu{mark}l", room: 1), field: none) fails _
    expect read_names("{mark}\nNul\n {mark} ", room: 1) == ["Nul"]
  }
}

test "an apostrophe, a hyphen, a space and nothing at all still tell names apart" {
  (apostrophe, hyphen) = (apostrophes[each(0..8)], hyphens[each(0..8)])
  names = read_names("Jo{apostrophe}Ann\nJo{hyphen}Ann\nJo Ann\nJoAnn", room: 4)
  check_distinct([], names, field: none)
}
