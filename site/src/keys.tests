import test_tabs { css }
import ./helpers { fifth_map, map, novice, open_culvert, open_drill, pen_tip, trace_water }
import ./rules/geometry { Point }

with test_tabs

test "the arrows draw, and each shortcut works only at its own step" {
  set_time_limit(2m)
  (tab, question) = open_drill(novice)
  tab.focus(map())
  for key in ["right", "right", "down", "down", "left", "up", "up", "backspace", "r", "n", "a"] {
    tab.press(key)
  }

  expect pen_tip(tab).distance(question.drop + Point(10, 10)) < 0.1

  tab.click("Clear")
  trace_water(tab, question)
  for key in ["r", "r", "a", "n", "n"] { tab.press(key) }
  expect tab.texts(css(".score")) == ["1 of 1 right"] and tab.has_text(css(".map-bar"), "Map 2 ·")
  expect tab.is_focused(map())

  tab.click("Pick the stream instead")
  tab.press("b")
  expect tab.has_text(css(".task"), "Birch Creek") and tab.is_visible("Next map")
}

test "an outline can be drawn and answered by the keys, though not before it has closed" {
  set_time_limit(2m)
  (tab, _) = open_culvert(fifth_map)
  tab.focus(map())
  for _ in 0..11 { tab.press("up") }
  for _ in 0..7 { tab.press("down") }
  for key in ["backspace", "backspace", "r"] { tab.press(key) }
  expect tab.is_disabled("Let it rain")
  for key in ["down", "down", "r"] { tab.press(key) }
  expect tab.texts(css(".score")) == ["0 of 5 right"]
}
