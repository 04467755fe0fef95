// The map's top layer, which turns her presses and keys into strokes and practice drops.
import ../drill
import ../presses
import ../rules/geometry { Point }
import ../rules/pen { Pen }
import ../rules/terrain { map_size }

// The pen, and the pointer that holds it.
data Grip { pointer: Int, pen: Pen }

pub view Surface(children: view()) {
  var grip: Grip? = none

  fn take_pen(event: PointerEvent) {
    is_second_finger = @grip is some(grip) and grip.pointer != event.id
    if not drill.is_drawing or event.button != 0 or is_second_finger { return }
    hold(event, Pen.pressed_at(drill.sketch, place_of(event), event.touch, meters_per_pixel(event)))
  }

  fn move_pen(event: PointerEvent) {
    if @grip is some(grip) and grip.pointer == event.id {
      hold(event, grip.pen.moved_to(drill.sketch, place_of(event)))
    }
  }

  fn hold(event: PointerEvent, pen: Pen) {
    @grip = Grip { pointer: event.id, pen }
    if pen == :drawing { drill.draw_to(place_of(event)) }
  }

  fn lift_pen(event: PointerEvent) {
    if @grip is some(grip) and grip.pointer == event.id {
      place = place_of(event)
      if grip.pen.draws_if_lifted_at(drill.sketch, place) { drill.draw_to(place) }
    }

    release_pen(event)
  }

  fn release_pen(event: PointerEvent) {
    if @grip?.pointer != event.id { return }
    @grip = none
    drill.lift_pen()
  }

  use_of_keys = if drill.is_placing { "move a pointer, and Enter places the drop" } else { "draw" }

  <svg
    id="map"
    viewBox="0 0 {map_size.x} {map_size.y}"
    role="application"
    aria-label="Contour map. The arrow keys {use_of_keys}."
    tabindex="0"
    class.drawing={drill.is_drawing}
    class.placing={drill.is_placing}
    on.pointerdown={
      if not presses.press_counts(event) { return }
      if drill.is_placing { place_by_mouse(event) } else { take_pen(event) }
    }
    on.pointermove={move_pen(event)}
    on.pointerup={
      if drill.is_placing { place_by_finger(event) }
      lift_pen(event)
    }
    on.pointercancel={release_pen(event)}
    on.keydown={
      if presses.key_counts(event) and (drill.is_drawing or drill.is_placing) { nudge(event) }
    }
    on.keydown.enter={place_by_key(event)}
  >
    children()
  </svg>
}

fn meters_per_pixel(event: PointerEvent) -> F64 { map_size.x / event.width }
fn place_of(event: PointerEvent) -> Point { Point(event.x, event.y) * meters_per_pixel(event) }

fn place_by_mouse(press: PointerEvent) {
  if press.button == 0 and not press.touch { drill.place_drop(place_of(press)) }
}

// A finger may have landed to scroll the page, so it places a drop only when it lifts.
fn place_by_finger(lift: PointerEvent) {
  if lift.touch { drill.place_drop(place_of(lift)) }
}

// An Enter that's still held down from choosing "Try another drop" places nothing.
fn place_by_key(enter: KeyEvent) {
  if drill.placing is some(placing) and not enter.repeat { drill.place_drop(placing.pointer) }
}

table arrow_step(key: Str) -> Point? {
  "ArrowLeft"  => Point(-10, 0)
  "ArrowRight" => Point(10, 0)
  "ArrowUp"    => Point(0, -10)
  "ArrowDown"  => Point(0, 10)
  else         => none
}

fn nudge(event: KeyEvent) {
  step = arrow_step(event.key) else return
  if event.alt or event.ctrl or event.meta { return }
  event.prevent_default()
  if drill.is_placing { return drill.move_pointer(step) }
  drill.draw_to(drill.sketch.tip() + step)
  drill.lift_pen()
}
