import test_tabs { css }
import ../helpers { novice, open_drill, parse_points, trace_water }

with test_tabs

test "the downpour waits for an answer, colors each trickle by its stream, and ends with the map" {
  set_time_limit(2m)
  (tab, question) = open_drill(novice)
  trace_water(tab, question)
  expect not tab.is_visible("Downpour")
  tab.click("Let it rain")
  tab.click("Downpour")
  for course in question.land.courses {
    strokes = tab.attribute(css(".trickles.{course.stream.name}"), "d") else panic("it's a path")
    for stroke in strokes[1..].split('M') {
      trickle = parse_points(stroke)
      expect trickle[trickle.size - 1].distance_to_any(course.path) < 25.0
    }
  }

  tab.click("Next map")
  expect tab.count(css(".trickles")) == 0
}
