import test_tabs { css }
import ../helpers { drawn, novice, open_answered, open_drill, parse_points, place_in, practice_at }

with test_tabs

test "the contours, numbers and names on the page are those of the ground that's judged" {
  set_time_limit(2m)
  (tab, question) = open_drill(novice)
  ground = question.land.ground
  first_level = (ground.lowest() / 10.0).ceil() * 10.0
  count = tab.count(css(".contour"))
  expect 0.0 < first_level + 10.0 * F64(count) - ground.highest() <= 10.0
  for i in 0..count {
    outline = tab.attribute(css(".contour:nth-of-type({i + 1})"), "d") else panic("it's a path")
    points = parse_points(outline.replace("M", " ").replace("Z", " "))
    expect points.size == question.land.contours[i].rings.sum(ring => ring.size)
    for point in points {
      if ground.depth_inside(point) == 0.0 { continue }
      expect ground.height_at(point).is_near(first_level + 10.0 * F64(i), 0.1)
    }
  }

  numbers = tab.texts(css(".height"))
  expect numbers.size > 15
  for i, number in numbers {
    place = place_in(tab.attribute(css(".height:nth-of-type({i + 1})"), "transform"))
    expect ground.height_at(place).to_fixed(0) == number
  }

  expect tab.texts(css(".summit")) == ["584", "533", "565", "520"]
  expect place_in(tab.attribute(css(".drop"), "transform")).distance(question.drop) < 0.1
  for course in question.land.courses {
    place = place_in(tab.attribute(css(".name", showing: course.stream.title), "transform"))
    expect question.land.stream_at(place) == course.stream
  }
}

test "each stream is drawn along the whole of its course" {
  set_time_limit(2m)
  (tab, question) = open_drill(novice)
  for i, course in question.land.courses {
    line = drawn(tab, ".topo .stream:nth-of-type({2 * i + 2})")  // Each follows its banks.
    expect line.size == course.path.size
    for at, point in line { expect point.distance(course.path[at]) < 0.1 }
  }
}

test "the shading is painted afresh for the next map" {
  set_time_limit(2m)
  (tab, _) = open_drill(novice)
  first = tab.color_at(css(".shading"), 100, 100)
  tab.click("Pick the stream instead")
  tab.click("Alder Brook")
  tab.click("Next map")
  second = tab.color_at(css(".shading"), 100, 100)
  tab.reload()
  expect second != first and tab.color_at(css(".shading"), 100, 100) == second
}

test "a summit's height makes way for a practice drop, and comes back for the next one" {
  set_time_limit(2m)
  tab = open_answered()
  tab.resize(1280, 800)
  expect tab.texts(css(".summit")) == ["584", "533", "565", "520"]
  practice_at(tab, Point(990, 610))
  expect tab.texts(css(".summit")) == ["584", "533", "565"]
  tab.click("Pick the stream instead")
  tab.click("Cedar Run")
  practice_at(tab, Point(1100, 860))
  expect tab.texts(css(".summit")) == ["584", "533", "565", "520"]
}
