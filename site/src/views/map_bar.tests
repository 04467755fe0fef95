import test_tabs { BrowserTab, css, wait }
import ../helpers {
  along_divide, drag_through, drawn, fifth_map, novice, open_culvert, open_drill,
  open_wrongly_picked, parse_points, trace_water,
}
import ../rules/geometry { Point }
import ../rules/ring { encloses }
import ../rules/smoothing { smoothed }

with test_tabs

test "the downpour waits for an answer, colors each trickle by its stream, and ends with the map" {
  set_time_limit(2m)
  (tab, question) = open_drill(novice)
  trace_water(tab, question)
  expect not tab.is_visible("Downpour")
  tab.click("Let it rain")
  tab.click("Downpour")
  for course in question.land.courses {
    strokes = tab.attribute(css(".trickles.{course.stream.name}"), "d") else panic("it's a path")
    for stroke in strokes[1..].split('M') {
      trickle = parse_points(stroke)
      expect trickle[trickle.size - 1].distance_to_any(course.path) < 25.0
    }
  }

  tab.click("Next map")
  expect tab.count(css(".trickles")) == 0
}

test "the model has a layer for each contour, and half a turn shows it from the other side" {
  set_time_limit(2m)
  (tab, question) = open_drill(novice)
  trace_water(tab, question)
  tab.click("Let it rain")
  tab.set_frame_rate(4)
  tab.click("3D model")
  wait(2s)
  expect tab.count(css(".model .top")) == question.land.contours.size + 1

  east_of_middle = (question.drop.x - 800.0) * 0.73
  tab.type("Turn", "0")
  expect drawn(tab, ".model .runoff")[0].x.is_near(800.0 + east_of_middle, 0.1)
  tab.point_at(css(".model"), 200, 600)
  tab.pointer_down()
  tab.point_at(css(".model"), 1400, 600)
  tab.pointer_up()
  expect drawn(tab, ".model .runoff")[0].x.is_near(800.0 - east_of_middle, 2.0)
}

test "the close-up goes to the drop for picking, and back to the end of her line for drawing" {
  set_time_limit(2m)
  (tab, _) = open_drill(novice)
  tab.set_reduced_motion(true)
  drag_through(tab, [Point(500, 750)])
  tab.click("Zoom in")
  frame = tab.bounding_box(css(".board"))
  expect not tab.bounding_box(css(".drop path")).overlaps(frame)
  tab.click("Pick the stream instead")
  expect tab.bounding_box(css(".drop path")).overlaps(frame)
  tab.click("Draw the path instead")
  expect tab.bounding_box(css(".pen-tip")).overlaps(frame)
}

test "the downpour runs over the contours, but under the names and heights" {
  set_time_limit(2m)
  (tab, question) = open_drill(novice)
  trace_water(tab, question)
  tab.click("Let it rain")
  tab.click("Downpour")
  expect tab.count(css("svg:has(.contour) ~ svg .trickles")) > question.land.courses.size
  for lettering in [".name", ".height", ".summit"] {
    over_the_rain = tab.count(css("svg:has(.trickles) ~ svg {lettering}"))
    expect over_the_rain > 0 and over_the_rain == tab.count(css(lettering))
  }
}

fn starts_of(tab: BrowserTab, trickles: Str) -> List<Point> {
  strokes = tab.attribute(css(".trickles.{trickles}"), "d") else panic("it's a path")
  strokes[1..].split('M').list().map(stroke => parse_points(stroke)[0])
}

test "on a culvert's map, the downpour has a color for the catchment, and the model has both lines" {
  set_time_limit(2m)
  (tab, culvert) = open_culvert(fifth_map)
  tab.set_reduced_motion(true)
  drag_through(tab, along_divide(culvert))
  hers = drawn(tab, ".pen-line")
  tab.click("Let it rain")
  tab.click("Downpour")
  expect tab.has_text(css(".map-bar"), "orange drains to the culvert")

  // The divide runs between two posts, so it can be out by 7 m.
  (drained, others) = (starts_of(tab, "drained"), starts_of(tab, culvert.site.stream.name))
  expect drained.size > 50 and others.size > 50
  for start in drained + others {
    expect encloses(culvert.divide, start) == drained.has(start)
      or start.distance_to_any(culvert.divide) < 7.1
  }

  tab.click("3D model")
  tab.type("Turn", "0")
  for (shown, line) in [(".model .divide", smoothed(culvert.divide)), (".model .hers", hers)] {
    draped = drawn(tab, shown)
    expect draped.size == line.size
    for i, point in line {
      expect draped[i].x.is_near(800.0 + (point.x - 800.0) * 0.73, 0.1)
    }
  }
}

test "another view ends the close-up, and the model has the red ring but can't be zoomed" {
  set_time_limit(2m)
  tab = open_wrongly_picked()
  tab.set_reduced_motion(true)
  tab.click("Zoom in")
  expect tab.count(css(".zoomed")) == 1 and not tab.is_visible("Zoom in")
  tab.click("Downpour")
  expect tab.count(css(".zoomed")) == 0 and tab.is_enabled("Zoom in")
  tab.click("3D model")
  expect tab.is_disabled("Zoom in") and tab.count(css(".model .wrong-turn")) == 1
  expect tab.texts(css(".map-bar small"))
    == ["Map 1 · the same contours, lifted to 2 times their height"]
}
