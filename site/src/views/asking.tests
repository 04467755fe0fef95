import test_tabs { css }
import ../helpers { drag_through, drawn, map, novice, open_drill, trace_water }
import ../rules/progress { Progress }

with test_tabs

test "the third map asks for a stream, and a wrong one is shown the line that it would take" {
  set_time_limit(2m)
  (tab, question) = open_drill(Progress { ..novice, answered: 2 })
  expect tab.count(css(".choices button")) == question.land.courses.size
  wrong = question.land.courses.first_where(course => course.stream != question.stream)
    else panic("there are several streams")
  tab.click(wrong.stream.title)
  expect tab.texts(css(".task h2")) == ["It doesn't reach {wrong.stream.title}"]
  expect tab.has_text(css(".journey"), question.stream.title)
  expect tab.count(css(".wrong-turn")) == 1
  rest = drawn(tab, "#map .unjudged")
  expect rest[rest.size - 1].distance_to_any(wrong.path) < 25.0
}

test "switching between the two ways keeps her line, and a stream can be picked on the map" {
  set_time_limit(2m)
  (tab, question) = open_drill(novice)
  trace_water(tab, question)
  tab.click("Pick the stream instead")
  expect tab.count(css(".pen-line")) == 0
  tab.click("Draw the path instead")
  expect tab.is_enabled("Let it rain")

  tab.click("Pick the stream instead")
  water = question.land.courses[Int(question.stream)].path[10]
  tab.point_at(map(), water.x, water.y)
  tab.pointer_down()
  tab.pointer_up()
  expect tab.texts(css(".task h2")) == ["That's where the water runs"]
}

test "a wrong stream is marked wrong whether it's picked on the map or by its key" {
  set_time_limit(2m)
  is_by_key = each(false, true)
  (tab, question) = open_drill(Progress { ..novice, answered: 2 })

  // The test of the shortcuts already picks Birch Creek.
  wrong = question.land.courses.last_where(
    course => course.stream != question.stream and course.stream != :birch
  ) else panic("there are three streams or more")
  if is_by_key {
    tab.focus(map())
    tab.press(wrong.stream.letter.lower_ascii())
  } else {
    drag_through(tab, [wrong.path[10]])
  }

  expect tab.texts(css(".task h2")) == ["It doesn't reach {wrong.stream.title}"]
  expect tab.texts(css(".score")) == ["0 of 3 right"]
}
