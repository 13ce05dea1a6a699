// Drops a tap that was aimed at My group's boxes as they stood a moment ago. Stet does that for a
// mouse, but not for a finger. It measures the boxes, since even a line that wraps can move them.
import browser
import page { Rect }
import widgets/toasts

// How long a thumb may take to notice a move. It's what Stet allows a mouse.
const reaction_time = 700ms

// My group has to give these ids to its outermost element and to each pupil's box. They're how the
// boxes are found.
pub const screen_id = "my-group"

pub fn box_id(pupil_id: Str) -> HtmlName { "box-{pupil_id}" }

// Where a pupil's box is in the window.
data Spot { id: Text, rect: Rect }
data Layout { spots: List<Spot>, replaced_at: MonotonicTime }

// The layouts that a thumb may still be aiming at.
var replaced: List<Layout> = []

// Call this when new data has come, and is about to be drawn.
pub fn note_any_move() {
  // Nobody was aiming at a screen that's only now opening.
  if not page.exists("#{screen_id}") { return }
  before = spots()
  await next_draw()
  if spots() != before {
    @replaced.push(Layout { spots: before, replaced_at: Clock.monotonic() })
  }
}

// This lasts as long as the task that calls it.
pub fn listen() {
  // The time runs to when the finger lands, however long it then rests there.
  document.on_pointerdown(_ => forget_old_layouts(), capture: true)

  // No click follows if what the finger landed on has gone.
  document.on_pointerup(
    lift => if lift.pointer_type == "touch" and is_misplaced(lift) { tell() },
    capture: true,
  )
  document.on_click(click => drop_if_misplaced(click), capture: true)
}

fn forget_old_layouts() {
  now = Clock.monotonic()
  @replaced.retain(layout => now - layout.replaced_at <= reaction_time)
}

fn drop_if_misplaced(click: browser.PointerEvent) {
  is_by_key = click.detail == 0
  if not is_by_key and is_misplaced(click) {
    click.prevent_default()
    click.stop_immediate_propagation()
    tell()
  }

  // A screen reader's clicks may come with no finger landing.
  forget_old_layouts()
}

// Whether a box has just come to that place, or left it. What lies over the boxes hasn't moved.
fn is_misplaced(press: browser.PointerEvent) -> Bool {
  press.target_element?.closest("dialog, header, [popover]") is none
    and @replaced.any(layout => box_at(layout.spots, press) != box_at(spots(), press))
}

// Each toast replaces the last, since a pile of them would cover the boxes.
action tell() {
  restart if running

  words = "That changed just as you pressed it, so nothing was done."
  _ = await toasts.show_with_button(words, "OK", kind: :warning, duration: 5s)
}

// Unlike the browser's own measuring, `page.rect` doesn't send every test of a roll to Chromium.
fn spots() -> List<Spot> {
  document.query_selector_all("#{screen_id} [id^=box-]").filter_map(label => {
    Spot { id: label.id, rect: try page.rect(page.id_selector(label.id)) }
  })
}

fn box_at(spots: [Spot], press: browser.PointerEvent) -> Text? {
  point = Rect { x: press.client_x, y: press.client_y, width: 1.0, height: 1.0 }
  spots.first_where(spot => spot.rect.overlaps(point))?.id
}
