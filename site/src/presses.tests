// The cases that need real time are in the scripts in test/.
import json
import test_tabs { BrowserTab, css, wait }
import ./helpers { drawn, novice, open_answered, open_with }
import ./rules/progress { Progress, Skill }

with test_tabs

fn middle_of(tab: BrowserTab, target: Str) -> Point {
  box = tab.bounding_box(target)
  Point(box.x + box.width / 2.0, box.y + box.height / 2.0)
}

fn tap_screen(tab: BrowserTab, place: Point) {
  page = tab.bounding_box(css(".page"))
  tab.finger_down(css(".page"), place.x - page.x, place.y - page.y)
  tab.finger_up()
}

test "a double tap on Next map leaves the next map waiting, and a later tap there answers it" {
  set_time_limit(2m)
  tab = open_with(Progress {
    seed: 2,
    answered: 1,
    right: 1,
    focus: :valley,
    hill: Skill { level: 1 },
  })

  tab.resize(390, 800)
  for button in ["Pick the stream instead", "Alder Brook", "Try another drop"] { tab.tap(button) }
  place = middle_of(tab, "Next map")
  tap_screen(tab, place)
  wait(200ms)
  tap_screen(tab, place)
  expect tab.texts(css(".task h2")) == ["Which stream does it reach?"]
  expect tab.texts(css(".score")) == ["1 of 2 right"]

  wait(800ms)
  tap_screen(tab, place)
  expect tab.texts(css(".task h2")) == ["It doesn't reach Cedar Run"]
  expect tab.texts(css(".score")) == ["1 of 3 right"]
}

test "the second half of a double press that brings a map does nothing to it, wherever it lands" {
  set_time_limit(5m)
  (width, height) = each((390, 800), (844, 390), (1280, 800))
  button = each("Next map", "Erase")
  tab = open_answered()
  tab.resize(width, height)
  if button == "Erase" { tab.tap("Start over") }
  wait(1s)
  tab.focus(button)
  place = middle_of(tab, button)
  tab.tap(button)
  shown = (tab.screen(), drawn(tab, ".pen-line"))
  expect shown.1.size == 1
  wait(200ms)
  tap_screen(tab, place + Point(6, -6))
  expect (tab.screen(), drawn(tab, ".pen-line")) == shown
}

test "a press that's held while another tab brings the next map doesn't answer that map" {
  set_time_limit(2m)
  tab = open_with(Progress { ..novice, answered: 1 })
  tab.click("Pick the stream instead")
  tab.point_at("Alder Brook", 20, 10)
  tab.pointer_down()
  third_map = json.encode(Progress { ..novice, answered: 2 })
  tab.store(:local, "progress", third_map)
  expect tab.has_text(css(".map-bar"), "Map 3 ·")
  tab.pointer_up()
  expect tab.stored(:local, "progress") == third_map
  tab.click("Alder Brook")
  expect tab.has_text(css(".score"), "of 3 right")
}
