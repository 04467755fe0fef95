import test_tabs { css }
import ./helpers {
  along_divide, drag_through, drawn, fifth_map, map, marked, novice, open_answered, open_culvert,
  open_drill, open_with, pen_tip, trace_water,
}
import ./rules/geometry { Point }

with test_tabs

test "the arrows draw, and each shortcut works only at its own step" {
  set_time_limit(2m)
  (tab, question) = open_drill(novice)
  tab.focus(map())
  for key in ["right", "right", "down", "down", "left", "up", "up", "backspace", "r", "n", "a"] {
    tab.press(key)
  }

  expect pen_tip(tab).distance(question.drop + Point(10, 10)) < 0.1

  tab.click("Clear")
  trace_water(tab, question)
  for key in ["r", "r", "a", "n", "n"] { tab.press(key) }
  expect tab.texts(css(".score")) == ["1 of 1 right"] and tab.has_text(css(".map-bar"), "Map 2 ·")
  expect tab.is_focused(map())

  tab.click("Pick the stream instead")
  tab.press("b")
  expect tab.has_text(css(".task"), "Birch Creek") and tab.is_visible("Next map")
}

test "an arrow draws with Shift but not with Ctrl or Alt, and a reload loses the line" {
  set_time_limit(2m)
  tab = open_with(novice)
  tab.resize(1280, 800)
  tab.focus(map())
  for key in ["ctrl+right", "alt+down"] { tab.press(key) }
  expect drawn(tab, ".pen-line").size == 1
  tab.press("shift+right")
  expect pen_tip(tab).distance(Point(526, 396)) < 1.0 and tab.is_enabled("Undo")
  tab.reload()
  expect marked(tab, ".drop").distance(Point(516, 396)) < 1.0 and tab.is_disabled("Undo")
}

test "an outline can be drawn and answered by the keys, though not before it has closed" {
  set_time_limit(2m)
  (tab, _) = open_culvert(fifth_map)
  tab.focus(map())
  for _ in 0..11 { tab.press("up") }
  for _ in 0..7 { tab.press("down") }
  for key in ["backspace", "backspace", "r"] { tab.press(key) }
  expect tab.is_disabled("Let it rain")
  for key in ["down", "down", "r"] { tab.press(key) }
  expect tab.texts(css(".score")) == ["0 of 5 right"]
}

test "the arrows move a pointer from the last drop, and Enter places the next one there" {
  set_time_limit(2m)
  tab = open_answered()
  tab.click("Try another drop")
  expect tab.is_focused(map()) and not tab.is_visible(css(".crosshair"))
  for _ in 0..10 { tab.press("right") }
  expect tab.is_visible(css(".crosshair")) and tab.count(css(".drop")) == 0
  tab.press("enter")
  drop = marked(tab, ".drop")
  expect drop.distance(Point(616, 396)) < 1.0 and tab.count(css(".crosshair")) == 0
  tab.click("Pick the stream instead")
  tab.press("b")
  expect tab.has_text(css(".journey"), "The drop runs 180 m to Birch Creek")

  // The keys that answer do nothing until there's a drop.
  tab.press_in("Try another drop", "enter")
  for key in ["b", "r", "backspace"] { tab.press(key) }
  expect tab.is_visible(css(".crosshair")) and marked(tab, ".crosshair") == drop
  tab.press("n")
  expect tab.has_text(css(".map-bar"), "Map 2 ·") and tab.texts(css(".score")) == ["1 of 1 right"]
}

test "the pointer starts at a culvert, stays where it's refused, and stops at the map's edge" {
  set_time_limit(2m)
  (tab, culvert) = open_culvert(fifth_map)
  drag_through(tab, along_divide(culvert))
  tab.click("Let it rain")
  tab.click("Try another drop")
  tab.click("Zoom in")
  tab.press_in(map(), "enter")
  expect tab.texts(css(".task .alert")) == ["That's in Cedar Run, so choose dry ground."]
  for _ in 0..25 { tab.press("down") }
  expect marked(tab, ".crosshair").distance(Point(culvert.place().x, 1200)) < 0.1
  expect tab.count(css(".task .alert")) == 0
}
