// Someone else's change moves the boxes on My group, just as a thumb comes down on one.
import test_tabs { BoundingBox, BrowserTab, css }
import server/scenarios { wait }
import ./main { play }
import ./pupils
import ./rolls
import ./zoo { Zoo, zoo_trip }

with scenarios, test_tabs

const nothing_was_done = "That changed just as you pressed it, so nothing was done."

// Bo has Ava, Ben, Cal and Eve.
fn zoo_with_eve() -> Zoo {
  trip = zoo_trip()
  trip.ann.send(Server.pupils.add(trip.id, "Eve", trip.bo.id))
  trip
}

fn open_phone(trip: Zoo) -> BrowserTab {
  bo = trip.open(trip.bo)
  bo.resize(390, 844)
  wait(2s)
  bo
}

// Makes a change, and returns as soon as the screen shows it.
fn show_change(tab: BrowserTab, change: fn()) {
  before = tab.screen()
  change()
  for _ in 0..100 {
    if tab.screen() != before { return }
    wait(10ms)
  }

  panic("the screen didn't change")
}

// Touches that place on the screen, whatever is there now.
fn touch(tab: BrowserTab, place: BoundingBox) {
  page = tab.bounding_box(css("html"))
  (x, y) = (place.x + place.width / 2.0, place.y + place.height / 2.0)
  tab.finger_down(css("html"), x - page.x, y - page.y)
}

fn tap(tab: BrowserTab, place: BoundingBox) {
  touch(tab, place)
  tab.finger_up()
}

fn ticked(trip: Zoo) -> List<Text> {
  cards = trip.board(trip.ann).pupils.filter(it => it.ticked_by is not none)
  cards.map(it => Text(it.details.name))
}

test "a tap just after an offer is answered ticks nobody else, and takes no tick back" {
  play(() => {
    trip = zoo_with_eve()
    trip.bo.send(trip.offer("Ava", trip.cy))
    trip.ann.send(Server.rolls.call(trip.id, 1, ""))
    if each(false, true) { trip.bo.send(trip.tick("Cal")) }
    (bo, earlier) = (open_phone(trip), ticked(trip))
    ben = bo.bounding_box("Tick Ben")
    answer = if each(false, true) { trip.decline("Ava") } else { trip.accept("Ava") }
    show_change(bo, () => trip.cy.send(answer))
    wait(300ms)
    tap(bo, ben)
    wait(1s)
    expect ticked(trip) == earlier and bo.is_visible(nothing_was_done)
  })
}

test "a tap just after a pupil is listed ticks nobody, and going quickly down the line then works" {
  play(() => {
    trip = zoo_with_eve()
    trip.ann.send(Server.rolls.call(trip.id, 1, ""))
    bo = open_phone(trip)
    ben = bo.bounding_box("Tick Ben")
    show_change(bo, () => trip.ann.send(Server.pupils.add(trip.id, "Abe", trip.bo.id)))
    wait(300ms)
    tap(bo, ben)
    wait(2s)
    expect ticked(trip).is_empty() and bo.is_visible(nothing_was_done)

    for at, place in bo.bounding_boxes(css(".mine input")) {
      tap(bo, place)
      if at == 1 { trip.cy.send(trip.tick("Dee")) }
      wait(300ms)
    }

    expect bo.is_visible("6 of 6 counted") and bo.is_visible("All of yours are counted.")
  })
}
