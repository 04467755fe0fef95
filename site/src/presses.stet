// Keeps input that was made before a map appeared from counting as her answer to it. Dealing holds
// the page up, so such input arrives late, and only its own time tells it apart.
import browser
import ./rules/geometry { Point }

const double_press_ms = 500.0

// Its place is in pixels from the window's corner.
data Press { time: F64, place: Point, is_finger: Bool }

fn Press.repeats(self, first: Press) -> Bool {
  slip = if @is_finger { 48.0 } else { 8.0 }
  @time - first.time <= double_press_ms and @place.distance(first.place) <= slip
}

// This is none from when a map is dealt until the browser has painted it.
var appeared_at: F64? = none

// Her latest press, until its click is over.
var held: Press? = none

// The last press that she made before the map appeared, which may be half of a double one.
var last_blind: Press? = none

// Whether the key that's down was pressed on this map. Its repeats go by that.
var key_counts = false

task first_map { expect_map() }

pub action expect_map() {
  restart if running

  (@appeared_at, @last_blind, @key_counts) = (none, @held, false)

  // The first frame paints the map, so it's there once the second begins.
  _ = await Window.next_frame()
  @appeared_at = await Window.next_frame()
}

fn had_appeared_by(time: F64) -> Bool { @appeared_at is some(appeared) and appeared <= time }

fn counts(press: Press) -> Bool {
  had_appeared_by(press.time) and not (@last_blind is some(first) and press.repeats(first))
}

// Notes a pointer going down, and returns whether that counts. It may be given one event twice.
pub fn admit_press(event: PointerEvent) -> Bool {
  place = Point(event.client_x, event.client_y)
  press = Press { time: event.time_stamp, place, is_finger: event.touch }
  @held = press
  if not had_appeared_by(press.time) { @last_blind = press }
  counts(press)
}

// The same for a key. One that doesn't count is also kept from pressing a button.
pub fn admit_key(event: KeyEvent) -> Bool {
  if not event.repeat { @key_counts = had_appeared_by(event.time_stamp) }
  if not @key_counts { event.prevent_default() }
  @key_counts
}

// Stops a click anywhere in the element, before any handler hears it, unless its press counts. A
// click from a key or a screen reader has no press.
pub fn screen_clicks(element: HTMLElement) {
  element.on_click(
    click => if is_early(click.detail > 0) { click.stop_propagation() },
    capture: true,
  )

  // This one runs after the handlers, so a map that the click brings still sees its press.
  element.on_click(_ => @held = none)
}

fn is_early(has_press: Bool) -> Bool {
  if has_press and @held is some(press) { not counts(press) } else { @appeared_at is none }
}
