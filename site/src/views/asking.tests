import test_tabs { css }
import ../helpers {
  along_divide, drag_through, drawn, fifth_map, map, novice, open_culvert, open_drill, pen_tip,
  trace_water,
}
import ../rules/progress { Progress }

with test_tabs

test "the third map asks for a stream, and a wrong one is shown the line that it would take" {
  set_time_limit(2m)
  (tab, question) = open_drill(Progress { ..novice, answered: 2 })
  expect tab.count(css(".choices button")) == question.land.courses.size
  wrong = question.land.courses.first_where(course => course.stream != question.stream)
    else panic("there are several streams")
  tab.click(wrong.stream.title)
  expect tab.texts(css(".task h2")) == ["It doesn't reach {wrong.stream.title}"]
  expect tab.has_text(css(".journey"), question.stream.title)
  expect tab.count(css(".wrong-turn")) == 1
  rest = drawn(tab, "#map .unjudged")
  expect rest[rest.size - 1].distance_to_any(wrong.path) < 25.0
}

test "switching between the two ways keeps her line, and a stream can be picked on the map" {
  set_time_limit(2m)
  (tab, question) = open_drill(novice)
  trace_water(tab, question)
  tab.click("Pick the stream instead")
  expect tab.count(css(".pen-line")) == 0
  tab.click("Draw the path instead")
  expect tab.is_enabled("Let it rain")

  tab.click("Pick the stream instead")
  water = question.land.courses[Int(question.stream)].path[10]
  drag_through(tab, [water])
  expect tab.texts(css(".task h2")) == ["That's where the water runs"]
}

test "a wrong stream is marked wrong whether it's picked on the map or by its key" {
  set_time_limit(2m)
  is_by_key = each(false, true)
  (tab, question) = open_drill(Progress { ..novice, answered: 2 })

  // The test of the shortcuts already picks Birch Creek.
  wrong = question.land.courses.last_where(
    course => course.stream != question.stream and course.stream != :birch
  ) else panic("there are three streams or more")
  if is_by_key {
    tab.focus(map())
    tab.press(wrong.stream.letter.lower_ascii())
  } else {
    drag_through(tab, [wrong.path[10]])
  }

  expect tab.texts(css(".task h2")) == ["It doesn't reach {wrong.stream.title}"]
  expect tab.texts(css(".score")) == ["0 of 3 right"]
}

test "the fifteenth map has a culvert and no way to pick, and a reload brings back the same one" {
  set_time_limit(2m)
  (tab, culvert) = open_culvert(Progress { ..novice, answered: 14, focus: :saddle })
  expect tab.texts(css(".task h2")) == ["What ground drains to this culvert?"]
  expect tab.count(css(".drop, .switch-task, .choices, .target")) == 0
  tab.focus(map())
  tab.press("a")
  expect tab.texts(css(".score")) == ["0 of 14 right"]
  tab.reload()
  expect tab.count(css(".culvert")) == 1 and pen_tip(tab).distance(culvert.place()) < 0.1
}

test "an outline is ready only once it has closed, and Undo and Clear open it again" {
  set_time_limit(2m)
  (tab, culvert) = open_culvert(fifth_map)
  (start, corners) = (culvert.place(), along_divide(culvert))
  drag_through(tab, [start, corners[1], start])
  expect tab.is_disabled("Let it rain") and tab.is_enabled("Clear")
  tab.click("Clear")

  drag_through(tab, corners[..corners.size - 3])
  expect tab.is_disabled("Let it rain")
  open = drawn(tab, ".pen-line")
  drag_through(tab, [start.toward(pen_tip(tab), 40.0 / start.distance(pen_tip(tab)))])
  expect tab.is_enabled("Let it rain") and tab.has_text(css(".task"), "Your outline is closed")
  expect pen_tip(tab).distance(start) < 0.1
  tab.click("Undo")
  expect tab.is_disabled("Let it rain") and drawn(tab, ".pen-line") == open
}
