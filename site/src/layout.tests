// How the whole page fits a small screen.
import test_tabs { BrowserTab, css, wait }
import ./helpers { along_divide, drag_through, fifth_map, novice, open_answered, open_with }
import ./rules/geometry { Point }
import ./rules/round { deal }
import ./rules/samples { culvert_of }

with test_tabs

// Those of the targets that aren't wholly in a window of this size, as it's scrolled now.
fn out_of_sight(tab: BrowserTab, window: (Int, Int), targets: [Text]) -> List<Text> {
  targets.filter(target => {
    boxes = tab.bounding_boxes(target)
    boxes.is_empty() or boxes.any(box => {
      min(box.x, box.y) < 0.0
        or box.x + box.width > F64(window.0)
        or box.y + box.height > F64(window.1)
    })
  })
}

test "on a phone held sideways, the whole map is seen with a refusal, and with the next question" {
  set_time_limit(2m)
  tab = open_answered()
  window = (844, 390)
  tab.resize(window.0, window.1)
  tab.tap("Try another drop")
  drag_through(tab, [Point(606, 861)], pointer: :finger)
  expect tab.texts(css(".task .alert")) == ["That's in Alder Brook, so choose dry ground."]
  expect out_of_sight(tab, window, [css(".board"), css(".task .alert"), css(".practice")]) == []
  tab.tap("Next map")
  expect tab.texts(css(".task h2")) == ["Where does this raindrop run?"]
  expect out_of_sight(tab, window, [css(".board"), css(".task h2"), "Let it rain"]) == []
}

test "at 320 pixels wide, the page fits and Field guide can be read in full" {
  set_time_limit(2m)
  tab = open_with(novice, has_touch_screen: true)
  tab.resize(320, 640)
  expect not tab.overflows_horizontally(css("html"))
  expect out_of_sight(tab, (320, 640), ["Field guide"]) == []
}

// Goes through every kind of question, and through each view of a verdict. It tells `look` whether
// a question is showing.
fn tour(window: (Int, Int), look: fn(BrowserTab, Bool)) {
  (tab, culvert) = (open_with(fifth_map, has_touch_screen: true), culvert_of(deal(fifth_map)))
  tab.resize(window.0, window.1)
  look(tab, true)
  drag_through(tab, along_divide(culvert))
  for button in ["Let it rain", "Downpour", "3D model"] {
    tab.tap(button)
    look(tab, false)
  }

  tab.tap("Try another drop")
  drag_through(tab, [culvert.divide[culvert.divide.size / 2]])
  expect tab.has_text(css(".task .alert"), "too close to a divide")
  look(tab, true)
  drag_through(tab, [Point(500, 720)])
  look(tab, true)
  for button in [
    "Pick the stream instead",
    "Alder Brook",
    "Try another drop",
    "Next map",
    "Start over",
    "Erase",
    "Pick the stream instead",
  ] {
    wait(1s)
    tab.tap(button)
    look(tab, button is not ("Alder Brook" | "Start over"))
  }

  expect tab.has_text(css(".task .alert"), "This map is for drawing")
}

test "on a phone held sideways, every question is seen with the whole map and its answers" {
  set_time_limit(5m)
  (width, height) = each((844, 390), (667, 375), (932, 430))
  needed = css(".board, .task :is(h2, .alert, .practice, .row .primary, .choices button)")
  tour((width, height), (tab, is_asking) => {
    expect not tab.overflows_horizontally(css("html"))
    if not is_asking { return }
    expect out_of_sight(tab, (width, height), [needed]) == []
    expect not tab.bounding_box(css(".task")).overlaps(tab.bounding_box(css(".page > header")))
  })
}

test "from 320 pixels wide up, the page never scrolls sideways" {
  set_time_limit(5m)
  tour((320, 640), (tab, _) => {
    for (width, height) in [
      (360, 740), (480, 320), (568, 320), (577, 800), (641, 800), (897, 800), (320, 240),
      (320, 640),
    ] {
      tab.resize(width, height)
      for part in ["html", "#panel", ".task"] { expect not tab.overflows_horizontally(css(part)) }
    }
  })
}
