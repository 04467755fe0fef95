import test_tabs { css }
import ./helpers { map, novice, open_drill, pen_tip, trace_water }
import ./rules/geometry { Point }

with test_tabs

test "the arrows draw, and each shortcut works only at its own step" {
  set_time_limit(2m)
  (tab, question) = open_drill(novice)
  tab.focus(map())
  for key in ["right", "right", "down", "down", "left", "up", "up", "backspace", "r", "n", "a"] {
    tab.press(key)
  }

  expect pen_tip(tab).distance(question.drop + Point(10, 10)) < 0.1

  tab.click("Clear")
  trace_water(tab, question)
  for key in ["r", "r", "a", "n", "n"] { tab.press(key) }
  expect tab.texts(css(".score")) == ["1 of 1 right"] and tab.has_text(css(".map-bar"), "Map 2 ·")
  expect tab.is_focused(map())

  tab.click("Pick the stream instead")
  tab.press("b")
  expect tab.has_text(css(".task"), "Birch Creek") and tab.is_visible("Next map")
}
