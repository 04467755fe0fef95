import json
import test_tabs { BrowserTab, css, open_tab, wait }
import ./helpers {
  along_divide, drag_through, drawn, fifth_map, novice, open_answered, open_drill, open_with,
  slide_finger_through, trace_water,
}
import ./rules/geometry { Point }
import ./rules/progress { Progress, Skill }
import ./rules/round { deal }
import ./rules/samples { culvert_of }

with test_tabs

test "a first visit shows contours, streams and a drop" {
  set_time_limit(2m)
  tab = open_tab("/")
  expect tab.count(css(".topo .contour")) >= 8 and tab.count(css(".stream")) >= 3
  expect tab.count(css(".drop")) == 1
}

test "the field guide describes each landform and a divide, and reading it doesn't disturb her line" {
  set_time_limit(2m)
  (tab, question) = open_drill(novice)
  trace_water(tab, question)
  tab.click("Field guide")
  expect tab.texts(css("dialog h3"))
    == ["Hills", "Valleys", "Ridges", "Saddles", "Finding a divide"]
  tab.press("escape")
  expect tab.count(css("dialog")) == 0 and tab.is_enabled("Let it rain")
}

test "random use never breaks the page" {
  set_time_limit(4m)
  open_tab("/").run_random_steps(60)
}

test "the field guide lists the keys in a window that's 640 wide" {
  set_time_limit(2m)
  (tab, _) = open_drill(novice)
  tab.resize(640, 800)
  tab.click("Field guide")
  expect tab.is_visible("Keyboard")
}

test "the field guide says the same at any width, and shows every key without scrolling sideways" {
  set_time_limit(2m)
  (tab, _) = open_drill(novice)
  tab.click("Field guide")
  tab.click(css("dialog summary"))
  in_full = tab.texts(css("dialog"))
  for width in [2560, 1280, 900, 640, 390, 320] {
    tab.resize(width, 800)
    expect tab.texts(css("dialog")) == in_full
    expect tab.texts(css("dialog kbd kbd")) == ["Backspace", "R"]
    expect not tab.overflows_horizontally(css("dialog"))
  }
}

fn middle_of(tab: BrowserTab, target: Str) -> Point {
  box = tab.bounding_box(target)
  Point(box.x + box.width / 2.0, box.y + box.height / 2.0)
}

fn tap_screen(tab: BrowserTab, place: Point) {
  page = tab.bounding_box(css(".page"))
  tab.finger_down(css(".page"), place.x - page.x, place.y - page.y)
  tab.finger_up()
}

test "a double tap on Next map leaves the next map waiting, and a later tap there answers it" {
  set_time_limit(2m)
  tab = open_with(Progress {
    seed: 2,
    answered: 1,
    right: 1,
    focus: :valley,
    hill: Skill { level: 1 },
  })

  tab.resize(390, 800)
  for button in ["Pick the stream instead", "Alder Brook", "Try another drop"] { tab.tap(button) }
  place = middle_of(tab, "Next map")
  tap_screen(tab, place)
  wait(200ms)
  tap_screen(tab, place)
  expect tab.texts(css(".task h2")) == ["Which stream does it reach?"]
  expect tab.texts(css(".score")) == ["1 of 2 right"]

  wait(800ms)
  tap_screen(tab, place)
  expect tab.texts(css(".task h2")) == ["It doesn't reach Cedar Run"]
  expect tab.texts(css(".score")) == ["1 of 3 right"]
}

test "the second half of a double press that brings a map does nothing to it, wherever it lands" {
  set_time_limit(5m)
  (width, height) = each((390, 800), (844, 390), (1280, 800))
  button = each("Next map", "Erase")
  tab = open_answered()
  tab.resize(width, height)
  if button == "Erase" { tab.tap("Start over") }
  wait(1s)
  tab.focus(button)
  place = middle_of(tab, button)
  tab.tap(button)
  shown = (tab.screen(), drawn(tab, ".pen-line"))
  expect shown.1.size == 1
  wait(200ms)
  tap_screen(tab, place + Point(6, -6))
  expect (tab.screen(), drawn(tab, ".pen-line")) == shown
}

test "a press that's held while another tab brings the next map doesn't answer that map" {
  set_time_limit(2m)
  tab = open_with(Progress { ..novice, answered: 1 })
  tab.click("Pick the stream instead")
  tab.point_at("Alder Brook", 20, 10)
  tab.pointer_down()
  third_map = json.encode(Progress { ..novice, answered: 2 })
  tab.store(:local, "progress", third_map)
  expect tab.has_text(css(".map-bar"), "Map 3 ·")
  tab.pointer_up()
  expect tab.stored(:local, "progress") == third_map
  tab.click("Alder Brook")
  expect tab.has_text(css(".score"), "of 3 right")
}

// Those of the targets that aren't wholly in a window of this size, as it's scrolled now.
fn out_of_sight(tab: BrowserTab, window: (Int, Int), targets: [Text]) -> List<Text> {
  targets.filter(target => {
    boxes = tab.bounding_boxes(target)
    boxes.is_empty() or boxes.any(box => {
      min(box.x, box.y) < 0.0
        or box.x + box.width > F64(window.0)
        or box.y + box.height > F64(window.1)
    })
  })
}

test "on a phone held sideways, the whole map is seen with a refusal, and with the next question" {
  set_time_limit(2m)
  tab = open_answered()
  window = (844, 390)
  tab.resize(window.0, window.1)
  tab.tap("Try another drop")
  slide_finger_through(tab, [Point(606, 861)])
  expect tab.texts(css(".task .alert")) == ["That's in Alder Brook, so choose dry ground."]
  expect out_of_sight(tab, window, [css(".board"), css(".task .alert"), css(".practice")]) == []
  tab.tap("Next map")
  expect tab.texts(css(".task h2")) == ["Where does this raindrop run?"]
  expect out_of_sight(tab, window, [css(".board"), css(".task h2"), "Let it rain"]) == []
}

test "at 320 pixels wide, the page fits and Field guide can be read in full" {
  set_time_limit(2m)
  tab = open_with(novice, has_touch_screen: true)
  tab.resize(320, 640)
  expect not tab.overflows_horizontally(css("html"))
  expect out_of_sight(tab, (320, 640), ["Field guide"]) == []
}

// Goes through every kind of question, and through each view of a verdict. It tells `look` whether
// a question is showing.
fn tour(window: (Int, Int), look: fn(BrowserTab, Bool)) {
  (tab, culvert) = (open_with(fifth_map, has_touch_screen: true), culvert_of(deal(fifth_map)))
  tab.resize(window.0, window.1)
  look(tab, true)
  drag_through(tab, along_divide(culvert))
  for button in ["Let it rain", "Downpour", "3D model"] {
    tab.tap(button)
    look(tab, false)
  }

  tab.tap("Try another drop")
  drag_through(tab, [culvert.divide[culvert.divide.size / 2]])
  expect tab.has_text(css(".task .alert"), "too close to a divide")
  look(tab, true)
  drag_through(tab, [Point(500, 720)])
  look(tab, true)
  for button in [
    "Pick the stream instead",
    "Alder Brook",
    "Try another drop",
    "Next map",
    "Start over",
    "Erase",
    "Pick the stream instead",
  ] {
    wait(1s)
    tab.tap(button)
    look(tab, button is not ("Alder Brook" | "Start over"))
  }

  expect tab.has_text(css(".task .alert"), "This map is for drawing")
}

test "on a phone held sideways, every question is seen with the whole map and its answers" {
  set_time_limit(5m)
  (width, height) = each((844, 390), (667, 375), (932, 430))
  needed = css(".board, .task :is(h2, .alert, .practice, .row .primary, .choices button)")
  tour((width, height), (tab, is_asking) => {
    expect not tab.overflows_horizontally(css("html"))
    if not is_asking { return }
    expect out_of_sight(tab, (width, height), [needed]) == []
    expect not tab.bounding_box(css(".task")).overlaps(tab.bounding_box(css(".page > header")))
  })
}

test "from 320 pixels wide up, the page never scrolls sideways" {
  set_time_limit(5m)
  tour((320, 640), (tab, _) => {
    for (width, height) in [
      (360, 740), (480, 320), (568, 320), (577, 800), (641, 800), (897, 800), (320, 240),
      (320, 640),
    ] {
      tab.resize(width, height)
      for part in ["html", "#panel", ".task"] { expect not tab.overflows_horizontally(css(part)) }
    }
  })
}
