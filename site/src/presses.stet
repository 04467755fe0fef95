// Keeps input that was made before a map appeared from counting as her answer to it. Dealing holds
// the page up, so such input arrives late, and only its own time tells it apart.
//
// The page notes every press and key here, since any of them may end in a click or a shortcut. The
// map acts on a press or a key as it goes down, and hears it before the page does. So the map asks
// for itself whether that counts, and gets the same answer before it's noted as after.
import browser
import ./rules/geometry { Point }

const double_press_ms = 500.0

// Its place is in pixels from the window's corner.
data Press { time: F64, place: Point, is_finger: Bool }

fn Press.repeats(self, first: Press) -> Bool {
  slip = if @is_finger { 48.0 } else { 8.0 }
  @time - first.time <= double_press_ms and @place.distance(first.place) <= slip
}

// This is none from when a map is dealt until the browser has painted it.
var appeared_at: F64? = none

// Her latest press, until its click is over.
var held: Press? = none

// The last press that she made before the map appeared, which may be half of a double one.
var last_blind: Press? = none

// Whether the key that's down was pressed on this map. Its repeats go by that.
var held_key_counts = false

task first_map { expect_map() }

pub action expect_map() {
  restart if running

  (@appeared_at, @last_blind, @held_key_counts) = (none, @held, false)

  // The first frame paints the map, so it's there once the second begins.
  _ = await Window.next_frame()
  @appeared_at = await Window.next_frame()
}

fn had_appeared_by(time: F64) -> Bool { @appeared_at is some(appeared) and appeared <= time }

fn counts(press: Press) -> Bool {
  had_appeared_by(press.time) and not (@last_blind is some(first) and press.repeats(first))
}

fn press_of(event: PointerEvent) -> Press {
  place = Point(event.client_x, event.client_y)
  Press { time: event.time_stamp, place, is_finger: event.touch }
}

pub fn press_counts(event: PointerEvent) -> Bool { counts(press_of(event)) }

pub fn key_counts(event: KeyEvent) -> Bool {
  if event.repeat { @held_key_counts } else { had_appeared_by(event.time_stamp) }
}

pub fn note_press(event: PointerEvent) {
  press = press_of(event)
  @held = press
  if not had_appeared_by(press.time) { @last_blind = press }
}

// A key that doesn't count is also kept from pressing a button.
pub fn note_key(event: KeyEvent) {
  @held_key_counts = key_counts(event)
  if not @held_key_counts { event.prevent_default() }
}

// Stops a click anywhere in the element, before any handler hears it, unless its press counts. A
// click from a key or a screen reader has no press.
pub fn screen_clicks(element: HTMLElement) {
  element.on_click(
    click => if is_early(click.detail > 0) { click.stop_propagation() },
    capture: true,
  )

  // This one runs after the handlers, so a map that the click brings still sees its press.
  element.on_click(_ => @held = none)
}

fn is_early(has_press: Bool) -> Bool {
  if has_press and @held is some(press) { not counts(press) } else { @appeared_at is none }
}
