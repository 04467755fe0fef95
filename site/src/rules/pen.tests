import ./question { ask }
import ./samples { alder_culvert, roof }

// Birch Creek runs south between x = 885 and x = 915.
const drop = Point(850, 300)
const in_birch_creek = Point(900, 300)
const far_bank = Point(930, 300)

fn blank() -> Sketch {
  Sketch(:drop(ask(roof(), drop) else panic("the drop is fair")))
}

fn begun() -> Sketch {
  var sketch = blank()
  sketch.draw_to(Point(860, 300))
  sketch
}

// A finger lands at the first place and slides through the rest, with a reach of 96 m.
fn finger_through(sketch: Sketch, places: [Point]) -> Pen {
  var pen = Pen.pressed_at(sketch, places[0], is_finger: true, meters_per_pixel: 4.0)
  for place in places[1..] { pen = pen.moved_to(sketch, place) }
  pen
}

fn waits_after(places: [Point]) -> Bool { finger_through(blank(), places) != :drawing }

test "a press waits within 24 pixels for a finger, 14 for a mouse, or 30 m of a blank line" {
  (sketch, is_finger, meters_per_pixel, reach) = each(
    (begun(), true, 1.0, 24.0),
    (begun(), false, 1.0, 14.0),
    (blank(), false, 1.0, 30.0),
    (blank(), false, 4.0, 56.0),
  )

  for (north, waits) in [(reach, true), (reach + 0.01, false)] {
    pen = Pen.pressed_at(sketch, sketch.tip() - Point(0, north), is_finger, meters_per_pixel)
    expect (pen != :drawing) == waits
  }
}

test "a line waits until the pointer leaves its reach, and doesn't wait again if that comes back" {
  expect waits_after([drop, drop + Point(0, 96), drop - Point(96, 0)])
  expect not waits_after([drop, drop + Point(0, 97)])
  expect not waits_after([drop, drop + Point(0, 97), drop])
  expect not waits_after([in_birch_creek, drop + Point(97, 0)])
}

test "a line stops waiting when the pointer goes from its bank into a stream, or right over one" {
  expect not waits_after([drop, in_birch_creek]) and not waits_after([drop, far_bank])
  expect not waits_after([far_bank, drop, in_birch_creek])
}

test "a pointer that lands in or across a stream can come back through it to the drop" {
  expect waits_after([in_birch_creek, in_birch_creek + Point(5, 5), drop])
  expect waits_after([far_bank, in_birch_creek, drop])
}

fn tap_draws(sketch: Sketch, place: Point) -> Bool {
  finger_through(sketch, [place]).draws_if_lifted_at(sketch, place)
}

test "a tap within reach is the line's next point, but on a blank line only if it's on a stream" {
  for place in [drop + Point(0, 20), in_birch_creek, far_bank] {
    expect tap_draws(begun(), place)
    expect tap_draws(blank(), place) == (place == in_birch_creek)
  }
}

test "lifting adds nothing to a line that's already under the pointer" {
  expect not tap_draws(begun(), drop + Point(0, 200))
}

test "a stream neither ends an outline's wait nor begins it by a tap" {
  set_time_limit(2m)
  culvert = alder_culvert()
  (sketch, wet) = (Sketch(:culvert(culvert)), culvert.place())
  dry = wet + Point(40, 40)
  expect culvert.land().stream_at(wet) == :alder and culvert.land().stream_at(dry) is none
  expect finger_through(sketch, [dry, wet]) != :drawing and not tap_draws(sketch, wet)
}
