import test_tabs { css }
import ../helpers { novice, open_drill, trace_water }

with test_tabs

test "the field guide describes each landform and a divide, and reading it doesn't disturb her line" {
  set_time_limit(2m)
  (tab, question) = open_drill(novice)
  trace_water(tab, question)
  tab.click("Field guide")
  expect tab.texts(css("dialog h3"))
    == ["Hills", "Valleys", "Ridges", "Saddles", "Finding a divide"]
  tab.press("escape")
  expect tab.count(css("dialog")) == 0 and tab.is_enabled("Let it rain")
}

test "the field guide lists the keys in a window that's 640 wide" {
  set_time_limit(2m)
  (tab, _) = open_drill(novice)
  tab.resize(640, 800)
  tab.click("Field guide")
  expect tab.is_visible("Keyboard")
}

test "the field guide says the same at any width, and shows every key without scrolling sideways" {
  set_time_limit(2m)
  (tab, _) = open_drill(novice)
  tab.click("Field guide")
  tab.click(css("dialog summary"))
  in_full = tab.texts(css("dialog"))
  for width in [2560, 1280, 900, 640, 390, 320] {
    tab.resize(width, 800)
    expect tab.texts(css("dialog")) == in_full
    expect tab.texts(css("dialog kbd kbd")) == ["Backspace", "R"]
    expect not tab.overflows_horizontally(css("dialog"))
  }
}
