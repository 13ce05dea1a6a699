// Someone else's change moves the boxes on My group, just as a thumb comes down on one.
import test_tabs { BoundingBox, BrowserTab, css }
import server/scenarios { wait }
import ./main { play }
import ./zoo { Zoo, inhaler, zoo_trip }

with scenarios, test_tabs

const nothing_was_done = "That changed just as you pressed it, so nothing was done."

// Bo has Ava, Ben, Cal and Eve.
fn zoo_with_eve() -> Zoo {
  trip = zoo_trip()
  trip.ann.send(trip.list("Eve", trip.bo))
  trip
}

fn open_phone(trip: Zoo) -> BrowserTab {
  bo = trip.open(trip.bo)
  bo.resize(390, 844)
  wait(2s)
  bo
}

// Makes a change, and returns as soon as the screen shows it.
fn show_change(tab: BrowserTab, change: fn()) {
  before = tab.screen()
  change()
  for _ in 0..100 {
    if tab.screen() != before { return }
    wait(10ms)
  }

  panic("the screen didn't change")
}

// Touches that place on the screen, whatever is there now.
fn touch(tab: BrowserTab, place: BoundingBox) {
  page = tab.bounding_box(css("html"))
  (x, y) = (place.x + place.width / 2.0, place.y + place.height / 2.0)
  tab.finger_down(css("html"), x - page.x, y - page.y)
}

fn tap(tab: BrowserTab, place: BoundingBox) {
  touch(tab, place)
  tab.finger_up()
}

fn ticked(trip: Zoo) -> List<Text> {
  cards = trip.board(trip.ann).pupils.filter(it => it.ticked_by is not none)
  cards.map(it => Text(it.details.name))
}

test "a tap just after an offer is answered ticks nobody else, and takes no tick back" {
  set_time_limit(2m)
  play(() => {
    trip = zoo_with_eve()
    trip.bo.send(trip.offer("Ava", trip.cy))
    trip.ann.send(trip.call_roll(1))
    if each(false, true) { trip.bo.send(trip.tick("Cal")) }
    (bo, earlier) = (open_phone(trip), ticked(trip))
    ben = bo.bounding_box("Tick Ben")
    answer = if each(false, true) { trip.decline("Ava") } else { trip.accept("Ava") }
    show_change(bo, () => trip.cy.send(answer))
    wait(300ms)
    tap(bo, ben)
    wait(1s)
    expect ticked(trip) == earlier and bo.is_visible(nothing_was_done)
  })
}

test "a tap just after a pupil is listed ticks nobody, and going quickly down the line then works" {
  play(() => {
    trip = zoo_with_eve()
    trip.ann.send(trip.call_roll(1))
    bo = open_phone(trip)
    ben = bo.bounding_box("Tick Ben")
    show_change(bo, () => trip.ann.send(trip.list("Abe", trip.bo)))
    wait(300ms)
    tap(bo, ben)
    wait(2s)
    expect ticked(trip).is_empty() and bo.is_visible(nothing_was_done)

    for at, place in bo.bounding_boxes(css(".mine input")) {
      tap(bo, place)
      if at == 1 { trip.cy.send(trip.tick("Dee")) }
      wait(300ms)
    }

    expect bo.is_visible("6 of 6 counted") and bo.is_visible("All of yours are counted.")
  })
}

// ## Every kind of change

table Change             | moves_boxes: Bool {
  accepted               | true
  declined               | true
  withdrawn              | true
  offered_by_ann         | true
  listed                 | true
  sign_out_taken_back    | true
  care_note              | true
  receiver_renamed       | true
  seen_by_a_long_name    | true
  class_listed_with_cy   | true
  roll_called            | true
  roll_with_a_long_place | true
  roll_ended             | true
  ticked_by_cy           | false
  seen_by_cy             | false
  offered_to_bo          | false
  listed_with_cy         | false
}

const long_name = "Cy Featherstonehaugh-Cholmondeley, mother of Dee in Year 4"

fn Change.prepare(self, trip: Zoo) {
  match self {
    :accepted | :declined | :withdrawn | :receiver_renamed => {
      trip.bo.send(trip.offer("Ava", trip.cy))
    }
    :sign_out_taken_back => {
      trip.allow("Ava", "alone")
      trip.bo.send(trip.sign_out("Ava", :alone))
    }
    :seen_by_a_long_name => trip.cy.change_name(long_name)
    else => {}
  }

  if self is not :roll_called { trip.ann.send(trip.call_roll(1)) }
}

fn Change.make(self, trip: Zoo) {
  match self {
    :accepted => trip.cy.send(trip.accept("Ava"))
    :declined => trip.cy.send(trip.decline("Ava"))
    :withdrawn => trip.ann.send(trip.withdraw("Ava"))
    :offered_by_ann => trip.ann.send(trip.offer("Ava", trip.cy))
    :listed => trip.ann.send(trip.list("Abe", trip.bo))
    :sign_out_taken_back => trip.ann.send(trip.take_back("Ava"))
    :care_note => trip.describe("Ava", inhaler)
    :receiver_renamed => trip.cy.change_name(long_name)
    :seen_by_a_long_name | :seen_by_cy => { trip.cy.send(trip.report("Ava")) }
    :class_listed_with_cy => {
      names = List.filled_by(70, n => "Pupil {n}").join("\n")
      trip.ann.send(trip.list(names, trip.cy))
    }
    :roll_called => trip.ann.send(trip.call_roll(1))
    :roll_with_a_long_place => trip.ann.send(trip.call_roll(2, "By the gate ".repeat(5)))
    :roll_ended => trip.ann.send(trip.end_roll_early(1))
    :ticked_by_cy => trip.cy.send(trip.tick("Dee"))
    :offered_to_bo => trip.cy.send(trip.offer("Dee", trip.bo))
    :listed_with_cy => trip.ann.send(trip.list("Abe", trip.cy))
  }
}

type Timing = finger_already_down | at_once | half_a_second_later

test "whatever someone else changes, a tap ticks the pupil who was there, or says that it didn't" {
  set_time_limit(5m)
  (change, timing) = (
    Change.all[each(0..Change.all.size)],
    each(Timing.finger_already_down, Timing.at_once, Timing.half_a_second_later),
  )
  name = ["Ben", "Eve", "Cal"][Int(timing)]
  play(() => {
    trip = zoo_with_eve()
    change.prepare(trip)
    bo = open_phone(trip)
    place = bo.bounding_box(css(".mine .pupil", showing: name))
    if timing is :finger_already_down { touch(bo, place) }
    show_change(bo, () => change.make(trip))
    if timing is :half_a_second_later { wait(500ms) }
    if timing is not :finger_already_down { touch(bo, place) }
    bo.finger_up()
    wait(1s)
    if bo.is_visible(nothing_was_done) {
      expect change.moves_boxes and ticked(trip).is_empty()
    } else {
      expect ticked(trip).filter(it => it != "Dee") == [name]
    }
  })
}

test "a page that gets shorter while it's scrolled to its foot doesn't put another box under a thumb" {
  play(() => {
    trip = zoo_with_eve()
    trip.ann.send(trip.list("Fay\nGus\nHal\nIda\nJon\nKit\nLou", trip.bo))
    trip.cy.send(trip.offer("Dee", trip.bo))
    trip.ann.send(trip.call_roll(1))
    bo = open_phone(trip)
    bo.scroll_by(css(".mine h1"), 0.0, 2000.0)
    wait(1s)
    kit = bo.bounding_box("Tick Kit")
    show_change(bo, () => trip.cy.send(trip.withdraw("Dee")))
    tap(bo, kit)
    wait(1s)
    expect ticked(trip).is_empty() and bo.is_visible(nothing_was_done)
  })
}

test "a tap works as soon as My group opens" {
  play(() => {
    trip = zoo_with_eve()
    trip.ann.send(trip.call_roll(1))
    bo = open_phone(trip)
    for press in ["Team", "My group 4", "Tick Ben"] { bo.tap(press) }
    expect ticked(trip) == ["Ben"]
  })
}
