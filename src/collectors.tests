import test_tabs
import server/scenarios
import ./board
import ./main { play }
import ./pupils { PupilDetails }
import ./typed_text { LineEnd, Spelling }
import ./zoo { Zoo, inhaler, only_organizers, three_lines, zoo_at_the_gate, zoo_trip }

with scenarios

test "entries are trimmed, and empty ones and repeats are dropped" {
  expect read_entries(" Sam Reed\u{a0}, Jo Reed,, \u{200b}\r\nsam  REED\tALONE\n Alone ")
    == [:person("Sam Reed"), :person("Jo Reed"), :alone]
  expect read_entries(each("", " ,\t\n")).is_empty()
}

test "a pupil has up to six entries, of up to 60 characters each" {
  expect read_entries("A, B, C, D, E, alone, a, ,").size == 6
  expect read_entries("A, B, C, D, E, F, alone") fails e
    and e.why == "A pupil can have up to six entries."
  expect read_entries(" {"é".repeat(60)} ").size == 1
  expect read_entries("é".repeat(61)) fails e and e.why == "Keep each entry to 60 characters."
}

test "the form's text reads back as the same entries" (words: [u8; 6]) {
  entries = read_entries(words.map(it => ["alone", "Al One", "Jo: mum", ""][it % 4]).join(","))
  expect read_entries(collecting.as_typed(entries)) == entries
}

test "an entry that reads like an earlier one, or like alone, is taken for it" with test_tabs {
  play(() => {
    trip = zoo_trip()
    trip.allow("Ava", "Di   O'Hay\u{c}di o\u{2bc}hay\u{2028}AL\u{200b}ONE")
    expect trip.entries("Ava") == "Di O'Hay\nalone"
    bo = trip.open(trip.bo, "/pupils/{trip.pupil("Ava").id}")
    expect bo.is_visible("May go home with Di O'Hay, or alone")
  })
}

test "only a real change is logged, without the entries, and under the name that the pupil had" {
  play(() => {
    trip = zoo_trip()
    for typed in ["", "Lee Wu, alone", " Lee Wu\nALONE, alone", ""] { trip.allow("Cal", typed) }
    trip.describe("Cal", PupilDetails { ..inhaler, name: "Kal" })
    trip.allow("Kal", "Lee Wu")
    expect trip.history_of(trip.pupil("Kal").id) == [
      "Ann changed who may collect Kal",
      "Ann renamed Cal to Kal",
      "Ann changed who may collect Cal",
      "Ann changed who may collect Cal",
      "Ann listed Cal with Bo",
    ]
    expect trip.handovers() == ["Ann renamed Cal to Kal"]
  })
}

test "a pupil's notes and their entries are edited separately" {
  play(() => {
    trip = zoo_trip()
    trip.allow("Ava", "Sam Reed")
    trip.describe("Ava", inhaler)
    expect trip.entries("Ava") == "Sam Reed"
    trip.allow("Ava", "Jo Reed")
    expect trip.pupil("Ava").details == inhaler
  })
}

test "a chaperone can't change entries, and a stale form doesn't undo an organizer's change" {
  play(() => {
    trip = zoo_trip()
    stale = Server.collectors.update(trip.id, trip.pupil("Ava").id, Edit.of("", "Sam Reed"))
    expect trip.bo.client.send(stale) fails e and e.message == only_organizers
    trip.allow("Ava", "Jo Reed")
    expect trip.ann.client.send(stale) fails _
    expect trip.entries("Ava") == "Jo Reed"
  })
}

test "entries go just to those who may read the care note" {
  play(() => {
    trip = zoo_trip()
    trip.allow("Ava", "Sam Reed")
    expect readers_of_ava(trip) == [true, true, false]
    trip.bo.send(trip.offer("Ava", trip.cy))
    expect readers_of_ava(trip) == [true, true, true]
    trip.cy.send(trip.accept("Ava"))
    expect readers_of_ava(trip) == [true, false, true]
  })
}

// Whether Ann, Bo and Cy are each sent the name, anywhere in the board.
fn readers_of_ava(trip: Zoo) -> List<Bool> {
  [trip.ann, trip.bo, trip.cy].map(person => {
    person.client.post_call(Server.board.current(trip.id)).body.contains("Sam Reed")
  })
}

// ## Pasting

test "a paste gives each pupil their entries, and pasting it again logs nothing" {
  play(() => {
    trip = zoo_at_the_gate()
    trip.ann.send(trip.paste(three_lines))
    expect ["Ava", "Ben", "Cal", "Dee"].map(name => trip.entries(name))
      == ["Sam Reed\nJo Reed", "alone", "", "Pat Fox\nalone"]
    expect trip.history_of(trip.pupil("Ava").id)
      == ["Ann changed who may collect Ava", "Ann listed Ava with Bo"]
  })
}

test "a paste with a bad line changes nothing, and the refusal gives the first one's number" {
  play(() => {
    trip = zoo_at_the_gate()
    trip.ann.send(trip.take_off("Ben"))
    mistakes: List<(Text, Text)> = [
      ("Cal: Lee Wu\n\nZed: Kim Wu", "Line 3: Nobody on the list is called Zed."),
      ("Cal: Lee Wu\r\n \t\r\nBen: Kim Wu", "Line 3: Nobody on the list is called Ben."),
      ("Cal: A, B, C, D, E, F, G", "Line 1: A pupil can have up to six entries."),
      ("Cal: Lee Wu\nAva: {"x".repeat(61)}\nZed:", "Line 2: Keep each entry to 60 characters."),
      ("Cal: Lee Wu\nCAL: Lee Wu", "Line 2: CAL is already on an earlier line."),
      ("Cal: Lee Wu\nAva, Sam Reed\nCal:", "Line 2: Put a colon after the pupil's name."),
      ("\tCal\tLee Wu", "Line 1: Nobody on the list is called that."),
    ]

    for (lines, message) in mistakes { expect trip.ann.refusal(trip.paste(lines)) == message }
    expect trip.bo.refusal(trip.paste("Cal: Lee Wu")) == only_organizers
    expect trip.entries("Cal") == "" and trip.entries("Ava") == "Sam Reed\nJo Reed"
    expect trip.history_of(trip.pupil("Cal").id) == ["Ann listed Cal with Bo"]
  })
}

test "a tab serves as the colon or a comma, and a line with no entries clears them" {
  play(() => {
    trip = zoo_at_the_gate()
    trip.ann.send(trip.paste("Cal\tLee Wu\talone"))
    expect trip.pupil("Cal").collectors == [:person("Lee Wu"), :alone]
    trip.ann.send(trip.paste(each("Cal:", "Cal\t\t")))
    expect trip.entries("Cal") == "" and trip.entries("Ben") == "alone"
    trip.describe("Cal", PupilDetails { ..inhaler, name: "Kal" })
    expect trip.history_of(trip.pupil("Kal").id) == [
      "Ann renamed Cal to Kal",
      "Ann changed who may collect Cal",
      "Ann changed who may collect Cal",
      "Ann listed Cal with Bo",
    ]
  })
}

test "a line finds its pupil however the name is written, and never guesses between two" {
  listed: List<(Text, PupilName)> = [("1", "Zoë O'Neil"), ("2", "Al B"), ("3", "Al\u{a0}B")]
  expect read_paste(" ZOE\u{308}\u{a0}O’Neil\u{200b} : alone", listed).keys() == ["1"]
  expect read_paste("Zoe O'Neil: alone", listed) fails _
  expect read_paste("Al B: alone", listed) fails e
    and e.message == "Line 1: Two pupils are called Al B. Use their own pages."
}

test "a line finds its pupil, and an entry is a repeat, however each is written" (
  first: Spelling,
  second: Spelling,
) {
  // A tab would end the name.
  (one, other) = (first.of_name("E").replace("\t", ""), second.of_name("E").replace("\t", ""))
  listed = pupils.read_name(one) else panic("that's a name")
  expect read_paste("{other}: alone", [("1", listed)]).keys() == ["1"]
  expect read_entries("{one}, {other}") == [:person(listed)]
}

test "a soft line break in a paste ends one child's line, and counts in line numbers" {
  play(() => {
    trip = zoo_trip()
    trip.ann.send(trip.paste("Ava: Sam Reed\u{2028}Dee: Pat Fox, alone"))
    expect trip.entries("Ava") == "Sam Reed" and trip.entries("Dee") == "Pat Fox\nalone"
    for line_end in ["\u{b}", "\r\n"] {
      expect trip.ann.refusal(trip.paste("Ava: Jo Reed{line_end}Zed: Pat Fox"))
        == "Line 2: Nobody on the list is called Zed."
      expect trip.entries("Ava") == "Sam Reed"
    }
  })
}

// ## Every way to end a line

test "each line on a pupil's page is one entry, however it ends" (ends: [LineEnd; 2]) {
  expect read_entries("Sam Reed{ends[0].text}Jo Reed{ends[1].text}alone")
    == [:person("Sam Reed"), :person("Jo Reed"), :alone]
}

type LineKind = blank | nobody | collector | collector_or_alone

test "each child gets just what's on their own line, and a mistake gets its own line's number" (
  lines: [(LineKind, LineEnd); 5],
) {
  listed: List<(Text, PupilName)> = [("0", "A"), ("1", "B"), ("2", "C"), ("3", "D"), ("4", "E")]
  var pasted = "", meant = List<(Text, Text)>()
  for at, (kind, end) in lines {
    (id, name) = listed[at]
    entries: Text? = match kind {
      :blank => none
      :nobody => ""
      :collector => "Mum of {name}"
      :collector_or_alone => "Mum of {name}\nalone"
    }

    // A blank line has a space, or its line feed could pair up with a carriage return before it.
    pasted.add(if entries is some(typed) { "{name}:{typed.replace("\n", ",")}" } else { " " })
    pasted.add(end.text)
    if entries is some(typed) { meant.push((id, typed)) }
  }

  expect read_paste(pasted, listed).map((id, it) => (id, collecting.as_typed(it))) == meant
  expect read_paste("{pasted}Zed: alone", listed) fails e
    and e.message == "Line 6: Nobody on the list is called Zed."
}
