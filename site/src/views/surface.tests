import math { tau }
import random
import test_tabs { BrowserTab, css }
import ../helpers {
  Pointer, along_water, drag_through, drawn, fifth_map, map, novice, open_answered, open_culvert,
  open_drill, pen_tip, practice_at, trace_water,
}
import ../rules/chance { between, somewhere }
import ../rules/geometry { Point, heading, length_of, steps_between }
import ../rules/progress { Progress }
import ../rules/question { ask }
import ../rules/runoff { path_from }
import ../rules/samples { first_land }

with test_tabs

test "a line can be drawn in strokes, undone and cleared, and is ready only at a stream" {
  set_time_limit(2m)
  (tab, question) = open_drill(novice)
  drop = question.drop
  expect tab.is_disabled("Undo") and tab.is_disabled("Clear")

  drag_through(tab, [drop, drop + Point(60, 0)])
  drag_through(tab, [drop + Point(60, 80)])
  expect pen_tip(tab).distance(drop + Point(60, 80)) < 3.0
  expect tab.is_disabled("Let it rain")
  tab.click("Undo")
  expect pen_tip(tab).distance(drop + Point(60, 0)) < 3.0
  tab.click("Clear")
  expect drawn(tab, ".pen-line").size == 1 and tab.is_disabled("Undo")

  trace_water(tab, question)
  expect tab.is_enabled("Let it rain")
  tab.click("Undo")
  expect tab.is_disabled("Let it rain")
}

test "a press just beside the drop starts at the drop, and hovering draws nothing" {
  set_time_limit(2m)
  (tab, question) = open_drill(novice)
  drag_through(tab, [question.drop + Point(0, 20), question.drop + Point(70, 20)])
  tab.point_at(map(), 100, 100)
  tab.right_click(map())
  expect pen_tip(tab).distance(question.drop + Point(70, 20)) < 3.0
}

test "a second finger doesn't draw, and an interrupted stroke can be carried on" {
  set_time_limit(2m)
  (tab, question) = open_drill(novice)
  (x, y) = (question.drop.x, question.drop.y)
  tab.finger_down(map(), x, y)
  tab.finger_down(map(), 100, 100, finger: 2)
  tab.finger_move(map(), 200, 100, finger: 2)
  tab.finger_up(finger: 2)
  tab.finger_move(map(), x + 80.0, y)
  tab.cancel_touch()
  expect drawn(tab, ".pen-line").all(point => point.y.is_near(y, 3.0))
  drag_through(tab, [Point(x + 80.0, y), Point(x + 80.0, y + 80.0)], pointer: :finger)
  expect pen_tip(tab).distance(Point(x + 80.0, y + 80.0)) < 5.0
}

test "on a phone, the close-up shows the drop, and a line that's drawn in it is judged true" {
  set_time_limit(2m)
  (tab, question) = open_drill(novice)
  tab.resize(390, 800)
  tab.set_reduced_motion(true)
  tab.click("Zoom in")
  frame = tab.bounding_box(css(".board"))
  expect tab.bounding_box(map()).width == 2.0 * frame.width
  expect tab.bounding_box(css(".drop path")).overlaps(frame)
  trace_water(tab, question)
  tab.click("Let it rain")
  expect tab.is_visible("That's where the water runs")
  expect not tab.overflows_horizontally(css("html"))
  tab.click("Next map")
  expect tab.bounding_box(map()).width == frame.width
}

test "on a large screen, tracing the water from the point of the marker is praised" {
  set_time_limit(2m)
  (tab, question) = open_drill(Progress { seed: 56, answered: 2 })
  tab.resize(2560, 1300)
  tab.click("Draw the path instead")
  water = path_from(question.land.ground, question.drop)
  marker_point = question.drop + Point(0, -20)
  drag_through(tab, [marker_point] + List.filled_by(water.size / 6 - 1, i => water[i * 6 + 6]))
  tab.click("Let it rain")
  expect tab.texts(css(".task h2")) == ["That's where the water runs"]
}

test "a press anywhere on the marker draws nothing, however large the map is shown" {
  set_time_limit(3m)
  (tab, _) = open_drill(novice)
  tab.set_reduced_motion(true)
  for (width, height) in [(390, 800), (570, 800), (1280, 800), (1920, 1080), (3840, 2160)] {
    tab.resize(width, height)
    for zoom in ["Zoom in", "Zoom out"] {
      tab.click(zoom)
      for place in rim_of_marker(tab) { drag_through(tab, [place]) }
      expect tab.is_disabled("Undo")
    }
  }
}

// Places just inside the top, the foot and the sides of the marker, as the browser has drawn it.
fn rim_of_marker(tab: BrowserTab) -> List<Point> {
  (sheet, marker) = (tab.bounding_box(map()), tab.bounding_box(css(".drop path")))
  shares = [Point(0.5, 0.1), Point(0.5, 0.95), Point(0.05, 0.65), Point(0.95, 0.65)]
  shares.map(share => {
    on_screen = Point(marker.x + share.x * marker.width, marker.y + share.y * marker.height)
    (on_screen - Point(sheet.x, sheet.y)) * map_size.x / sheet.width
  })
}

test "on a phone, a tap on the stream finishes a line that stopped just short of it" {
  set_time_limit(2m)
  (tab, question) = open_drill(novice)
  tab.resize(390, 800)
  path = question.path
  drag_through(tab, [question.drop, path[path.size - 14]])
  stream = path[path.size - 2].toward(path[path.size - 1], 3.0)
  drag_through(tab, [stream], pointer: :finger)
  expect tab.is_enabled("Let it rain")
}

test "once a line is begun, each press takes it to that place, however near its end that is" {
  set_time_limit(3m)
  (width, pointer) = each((1280, Pointer.mouse), (390, Pointer.finger))
  (tab, question) = open_drill(novice)
  tab.resize(width, 800)
  drag_through(tab, [question.drop, question.path[14]])
  for turn, distance in [12.0, 20.0, 35.0, 60.0, 90.0, 120.0] {
    place = pen_tip(tab) + heading(2.5 * F64(turn)) * distance
    drag_through(tab, [place], pointer: pointer)
    expect pen_tip(tab).distance(place) < 5.0
  }
}

test "a drag from beside the end of a line picks it up, and an interrupted tap draws nothing" {
  set_time_limit(2m)
  (tab, question) = open_drill(novice)
  drag_through(tab, [question.drop, question.drop + Point(60, 0)])
  end = pen_tip(tab)
  tab.finger_down(map(), end.x, end.y + 30.0)
  tab.cancel_touch()
  expect pen_tip(tab) == end
  drag_through(tab, [end + Point(0, 20), end + Point(70, 20)])
  expect pen_tip(tab).distance(end + Point(70, 20)) < 3.0
}

test "on a phone, a finger that lands beside the drop and then traces the water is praised" {
  set_time_limit(2m)
  east = each(-43.0, 43.0)  // That's 10 pixels.
  (tab, question) = open_drill(Progress { seed: 2 })
  tab.resize(390, 800)
  expect question.drop.distance(Point(1261, 468)) < 1.0
  drag_through(tab, [question.drop + Point(east, 0)] + along_water(question)[2..], pointer: :finger)
  expect tab.has_text(css(".task"), "Your line reaches Alder Brook")
  tab.click("Let it rain")
  expect tab.texts(css(".task h2")) == ["That's where the water runs"]
}

test "the line waits at the drop until the mouse leaves it, and then it's under the mouse" {
  set_time_limit(2m)
  (tab, question) = open_drill(novice)
  tab.resize(1280, 800)
  expect question.drop.distance(Point(516, 396)) < 1.0
  tab.point_at(map(), 516, 416)
  tab.pointer_down()
  tab.point_at(map(), 526, 416)
  expect drawn(tab, ".pen-line").size == 1
  tab.point_at(map(), 586, 416)
  tab.pointer_up()
  expect pen_tip(tab).distance(Point(586, 416)) < 3.0
  tab.click("Undo")
  expect drawn(tab, ".pen-line").size == 1
}

test "a finger that slides near the end of a line taps where it lifts, unless it's interrupted" {
  set_time_limit(2m)
  (tab, question) = open_drill(novice)
  tab.resize(390, 800)
  drag_through(tab, [question.drop, question.path[20]])
  (begun, end) = (drawn(tab, ".pen-line"), pen_tip(tab))
  expect begun.size > 1
  tab.finger_down(map(), end.x, end.y + 30.0)
  tab.finger_move(map(), end.x + 40.0, end.y + 30.0)
  tab.cancel_touch()
  expect drawn(tab, ".pen-line") == begun
  drag_through(tab, [end + Point(0, 30), end + Point(40, 30)], pointer: :finger)
  expect pen_tip(tab).distance(end + Point(40, 30)) < 3.0
}

test "wherever a line is picked up, it waits within that reach, and then stays under the pointer" {
  set_time_limit(5m)
  (pointer, width, is_zoomed) = each(
    (Pointer.finger, 390, false),
    (Pointer.finger, 390, true),
    (Pointer.mouse, 570, false),
    (Pointer.mouse, 1280, false),
  )

  (tab, question) = open_drill(novice)
  tab.resize(width, 800)
  tab.set_reduced_motion(true)
  if is_zoomed { tab.click("Zoom in") }
  reach_pixels = if pointer == :finger { 24.0 } else { 14.0 }
  pointer_reach = reach_pixels * map_size.x / tab.bounding_box(map()).width
  var rng = random.new(width + Int(is_zoomed))
  for is_begun in [false, true] {
    if is_begun { drag_through(tab, [question.drop + Point(0, 120)]) }
    (before, end) = (drawn(tab, ".pen-line"), pen_tip(tab))
    expect (before.size > 1) == is_begun
    reach = if is_begun { pointer_reach } else { max(pointer_reach, 30.0) }
    places = List.filled_by(3, _ => end + heading(between(edit rng, 0, tau)) * 0.9 * reach)
    (landing, inside, back) = (places[0], places[1], places[2])
    outside = end + (inside - end).unit() * 1.1 * reach

    // Lifting within the reach is a tap at that place.
    pointer.land(tab, landing)
    pointer.move(tab, inside)
    expect drawn(tab, ".pen-line") == before
    pointer.lift(tab)
    expect pen_tip(tab).distance(if is_begun { inside } else { end }) < 1.0
    if is_begun { tab.click("Undo") }

    // The pen doesn't move for less than 5 m, so it can be that far behind.
    pointer.land(tab, landing)
    pointer.move(tab, inside)
    pointer.move(tab, outside)
    expect pen_tip(tab).distance(outside) < 5.0
    expect length_of(drawn(tab, ".pen-line")[before.size - 1..]).is_near(1.1 * reach, 5.0)
    pointer.move(tab, back)
    expect pen_tip(tab).distance(back) < 5.0
    pointer.lift(tab)
    tab.click("Undo")
    expect drawn(tab, ".pen-line") == before
  }
}

const near_cedar_run = Point(1217, 614)
const in_cedar_run = Point(1269, 667)

test "on a phone, a drop near its stream is traced by a slide to it or on down it, or by a tap" {
  set_time_limit(3m)
  tab = open_answered()
  tab.resize(390, 800)
  practice_at(tab, near_cedar_run, pointer: :finger)
  for place in [near_cedar_run, Point(1190, 590)] { drag_through(tab, [place], pointer: :finger) }
  expect tab.is_disabled("Undo")
  for stroke in [
    [near_cedar_run, in_cedar_run].list(),
    [near_cedar_run, in_cedar_run, Point(1335, 621)].list(),
    [in_cedar_run].list(),
  ] {
    drag_through(tab, stroke, pointer: :finger)
    expect pen_tip(tab).distance(Point(1259, 656)) < 5.0
    tab.click("Let it rain")
    expect tab.texts(css(".task h2")) == ["That's where the water runs"]
    practice_at(tab, near_cedar_run, pointer: :finger)
  }
}

test "a finger that traces a short run is praised, wherever beside the drop it landed" {
  set_time_limit(6m)
  (land, tab) = (first_land(), open_answered())
  tab.resize(390, 800)

  // The first three land across a stream, and the rest anywhere within a finger's reach.
  var tries: List<(Point, Point)> = [
    (Point(1293, 697), Point(1198, 697)),
    (Point(493, 937), Point(588, 937)),
    (Point(733, 177), Point(733, 247)),
  ]

  var rng = random.new(3)
  while tries.size < 10 {
    drop = somewhere(edit rng, map_size, 130)
    if ask(land, drop) is some(question) and length_of(question.path) < 95.0 {
      tries.push((drop, drop + heading(between(edit rng, 0, tau)) * between(edit rng, 0, 95)))
    }
  }

  for (drop, landing) in tries {
    practice_at(tab, drop, pointer: :finger)
    question = ask(land, drop) else panic("it's fair")
    stroke = [landing] + steps_between(landing, drop, 20.0) + along_water(question)
    drag_through(tab, stroke, pointer: :finger)
    expect tab.is_enabled("Let it rain")
    tab.click("Let it rain")
    expect tab.texts(css(".task h2")) == ["That's where the water runs"]
  }
}

test "a waiting line runs to a stream that the pointer enters or jumps, but not one that it lands in" {
  set_time_limit(3m)
  (pointer, is_begun) =
    each((Pointer.finger, false), (Pointer.finger, true), (Pointer.mouse, false))
  drop = near_cedar_run.toward(in_cedar_run, if pointer == :finger { 0.5 } else { 0.65 })
  tab = open_answered()
  tab.resize(390, 800)
  practice_at(tab, drop, pointer: :finger)
  if is_begun {
    for key in ["up", "left"] { tab.press_in(map(), key) }
  }

  before = drawn(tab, ".pen-line")
  expect (before.size > 1) == is_begun

  pointer.land(tab, in_cedar_run)
  pointer.move(tab, in_cedar_run + Point(5, -3))
  pointer.move(tab, drop)
  expect drawn(tab, ".pen-line") == before
  pointer.move(tab, in_cedar_run)
  expect tab.has_text(css(".task"), "Your line reaches Cedar Run")
  pointer.lift(tab)
  tab.click("Undo")

  far_bank = Point(1287, 685)
  expect first_land().stream_at(far_bank) is none
  pointer.land(tab, drop)
  pointer.move(tab, far_bank)
  expect tab.has_text(css(".task"), "Your line reaches Cedar Run")
}

test "an outline waits in a stream as it does on dry ground, and a tap on one doesn't begin it" {
  set_time_limit(2m)
  (tab, culvert) = open_culvert(fifth_map)
  tab.resize(390, 800)
  (land, start) = (culvert.land(), culvert.place())
  around = List.filled_by(36, i => start + heading(tau * F64(i) / 36.0) * 60.0)
  wet = around.first_where(place => land.stream_at(place) is not none)
    else panic("it's on a stream")
  drag_through(tab, [start + (wet - start).across(), wet], pointer: :finger)
  drag_through(tab, [wet], pointer: :finger)
  expect tab.is_disabled("Undo")
}
