// Line ends and spellings, as a pasted list of pupils meets them. Other tests draw on them too.
import server/scenarios
import ./main { play }
import ./pupils { check_distinct, read_names }
import ./zoo { zoo_trip, zoo_without_pupils }

test "a pasted list is tidied" {
  expect read_names("  Ava\tKhan \r\n\n\u{a0}\nBen   Ode", room: 2) == ["Ava Khan", "Ben Ode"]
}

test "a pasted line that shows nothing is skipped" {
  expect read_names("Ava\n{each("\u{200e}", "\u{200b}", " \u{ad}")}", room: 2) == ["Ava"]
}

// ## Every way to end a line

pub table LineEnd | text: Str {
  line_feed       | "\n"
  windows         | "\r\n"
  carriage_return | "\r"
  vertical_tab    | "\u{b}"
  form_feed       | "\u{c}"
  next_line       | "\u{85}"
  line            | "\u{2028}"
  paragraph       | "\u{2029}"
}

test "each line lists one pupil, however it ends" (ends: [LineEnd; 4]) {
  expect read_names("Eve{ends[0].text}Fay{ends[1].text}{ends[2].text}Gus{ends[3].text}", room: 3)
    == ["Eve", "Fay", "Gus"]
}

test "a soft line break between two names lists two pupils" with scenarios {
  play(() => {
    trip = zoo_without_pupils()
    trip.ann.send(trip.list("Eve\u{2029}Fay", trip.bo))
    expect trip.who_has_whom() == "Eve: Bo, Fay: Bo"
  })
}

// ## One name, written in different ways

pub table Gap | text: Str {
  space       | " "
  columns     | " \t"
  no_break    | "\u{a0}"
  narrow      | "\u{202f}"
  ideographic | "\u{3000}"
}

pub table Mark | text: Str {
  unmarked     | ""
  zero_width   | "\u{200b}"
  direction    | "\u{200e}"
  soft_hyphen  | "\u{ad}"
  byte_order   | "\u{feff}"
  nul          | "\u{0}"
  escape       | "\u{1b}"
}

const apostrophes: [Str; 8] = [
  "'",
  "`",
  "\u{b4}",
  "\u{2bb}",
  "\u{2bc}",
  "\u{2018}",
  "\u{2019}",
  "\u{2032}",
]

const hyphens: [Str; 8] = [
  "-",
  "\u{2010}",
  "\u{2011}",
  "\u{2012}",
  "\u{2013}",
  "\u{2014}",
  "\u{2015}",
  "\u{2212}",
]

// Every control character that isn't a space or a line break.
pub fn silent_controls() -> List<Text> {
  List
    .filled_by(0xa0, code => code)
    .filter(code => code is 0..=8 | 0xe..=0x1f | 0x7f..=0x84 | 0x86..=0x9f)
    .map(code => Text("{Char(u8(code))}"))
}

pub data Spelling {
  is_capitals: Bool,
  is_composed: Bool,
  apostrophe: Int where 0 <= it < 8,
  hyphen: Int where 0 <= it < 8,
  gap: Gap,
  mark: Mark,
  mark_at: u8,
}

pub fn Spelling.of_name(self, initial: Str) -> Text {
  var name: Text = if @is_capitals {
    "İPEK-IŞIK O'NEIL {initial}"
  } else {
    "İpek-Işık O'Neil {initial}"
  }

  if not @is_composed { name = unicode.nfd(name) }
  name = name.replace("'", apostrophes[@apostrophe]).replace("-", hyphens[@hyphen])
  name = name.replace(" ", @gap.text)
  start = name.first_bytes(Int(@mark_at) % (name.size + 1))
  "{start}{@mark.text}{name[start.size..]}"
}

test "two names clash just when they read the same, however each is written" (
  first: Spelling,
  second: Spelling,
) {
  listed = read_names(first.of_name("E"), room: 1)
  expect check_distinct(listed, read_names(second.of_name("E"), room: 1), field: none) fails _
  for other in ["É", "F"] {
    check_distinct(listed, read_names(second.of_name(other), room: 1), field: none)
  }
}

test "no control character tells two names apart, or is a name by itself" {
  for mark in silent_controls() {
    expect check_distinct(["Nul"], read_names("Nu{mark}l", room: 1), field: none) fails _
    expect read_names("{mark}\nNul\n {mark} ", room: 1) == ["Nul"]
  }
}

test "an apostrophe, a hyphen, a space and nothing at all still tell names apart" {
  (apostrophe, hyphen) = (apostrophes[each(0..8)], hyphens[each(0..8)])
  names = read_names("Jo{apostrophe}Ann\nJo{hyphen}Ann\nJo Ann\nJoAnn", room: 4)
  check_distinct([], names, field: none)
}

test "a pupil who was pasted from a web page can't be listed again by typing their name"
    with scenarios {
  play(() => {
    trip = zoo_without_pupils()
    trip.ann.send(trip.list("Ava\u{a0}Khan", trip.bo))
    expect trip.ann.refusal(trip.list("Ava Khan", trip.cy))
      == "Two pupils would be called Ava Khan. Add an initial to tell them apart."
  })
}

test "a name that differs only in its apostrophe, its hyphen or a NUL can't be listed again"
    with scenarios {
  play(() => {
    trip = zoo_trip()
    look_alikes: List<(Text, Text)> = [
      ("'Alia Khan", "\u{2018}Alia Khan"),
      ("Sean O'Brien", "Sean O\u{2bc}Brien"),
      ("Mary-Jo", "Mary\u{2011}Jo"),
      ("Nul", "Nu\u{0}l"),
    ]

    for (listed, other) in look_alikes {
      trip.ann.send(trip.list(listed, trip.bo))
      expect trip.ann.refusal(trip.list(other, trip.bo))
        == "Two pupils would be called {other}. Add an initial to tell them apart."
    }

    trip.ann.send(trip.list("Mary Jo\nSean OBrien", trip.bo))
    trip.ann.send(trip.paste("\u{2018}Alia Khan: Sam Reed"))
    expect trip.entries("'Alia Khan") == "Sam Reed"
  })
}
