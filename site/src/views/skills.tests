import json
import test_tabs { css, open_tab }
import ../helpers {
  along_divide, drag_through, fifth_map, novice, open_culvert, open_drill, pen_tip, shading_of,
  trace_uphill, trace_water,
}
import ../rules/progress { Progress }
import ../rules/samples { with_every_skill }

with test_tabs

test "a right answer earns a level, and a reload keeps that and moves on to the next map" {
  set_time_limit(2m)
  (tab, question) = open_drill(Progress { ..novice, answered: 6, right: 1 })
  trace_water(tab, question)
  tab.click("Let it rain")
  expect tab.texts(css(".forecast")) == ["On to valleys, with 100% shading"]
  tab.reload()
  expect tab.texts(css(".skills li")) == [
    "Hills Shading 60%",
    "Valleys This map Shading 100%",
    "Ridges Shading 100%",
    "Saddles Shading 100%",
  ]
  expect tab.texts(css(".score")) == ["2 of 7 right"] and tab.count(css(".earned")) == 1
  expect tab.has_text(css(".map-bar"), "Map 8 ·")
}

test "a mistake counts against the landform that she misread, and not the map's focus" {
  set_time_limit(2m)
  skilled = with_every_skill(Progress { ..novice, focus: :valley }, Skill { level: 3 })
  (tab, question) = open_drill(skilled)
  expect shading_of(tab) == "opacity: 0;"
  trace_uphill(tab, question)
  tab.click("Let it rain")
  expect shading_of(tab) == "opacity: 1;"
  expect tab.texts(css(".task h2")) == ["Your line climbs a hillside"]
  expect tab.texts(css(".forecast")) == ["More hills next, with 30% shading"]
  tab.click("Next map")
  expect shading_of(tab) == "opacity: 0.3;"
  expect tab.texts(css(".skills li")) == [
    "Hills This map Shading 30% · 1 misread",
    "Valleys No shading",
    "Ridges No shading",
    "Saddles No shading",
  ]
}

test "the last level finishes the course, and starting over asks first" {
  set_time_limit(2m)
  done = Skill { level: 4 }
  (tab, question) = open_drill(Progress {
    ..novice,
    hill: Skill { level: 3 },
    valley: done,
    ridge: done,
    saddle: done,
  })

  expect tab.count(css(".skills .alert")) == 0
  trace_water(tab, question)
  tab.click("Let it rain")
  expect tab.has_text(css(".skills .alert"), "You've read all four")
  tab.click("Start over")
  tab.click("Cancel")
  expect tab.count(css(".earned")) == 16
  tab.click("Start over")
  tab.click("Erase")
  expect tab.count(css(".earned")) == 0 and shading_of(tab) == "opacity: 1;"
  expect tab.is_disabled("Let it rain")
}

test "a map that's answered in one tab can't be answered again in another" {
  set_time_limit(2m)
  (tab, question) = open_drill(novice)
  other = open_tab("/")
  trace_water(other, question)
  trace_water(tab, question)
  tab.click("Let it rain")
  tab.click("Next map")
  expect other.is_disabled("Let it rain") and pen_tip(other) == pen_tip(tab)
  expect other.texts(css(".score")) == ["1 of 1 right"]
}

test "a verdict stays to be read while another tab answers the next map" {
  set_time_limit(2m)
  (tab, question) = open_drill(novice)
  other = open_tab("/")
  trace_water(tab, question)
  tab.click("Let it rain")
  other.click("Pick the stream instead")
  other.click("Alder Brook")
  expect tab.has_text(css(".score"), "of 2 right")
  expect tab.texts(css(".task h2")) == ["That's where the water runs"]
  tab.click("Next map")
  expect tab.has_text(css(".map-bar"), "Map 3 ·")
}

test "a tab that slept through another's answer doesn't count the same map again" {
  set_time_limit(2m)
  (tab, question) = open_drill(novice)
  elsewhere = Progress { ..novice, answered: 1, focus: :ridge }
  tab.store(:local, "progress", json.encode(elsewhere), is_heard: false)
  trace_water(tab, question)
  tab.click("Let it rain")
  expect tab.texts(css(".score")) == ["0 of 1 right"] and tab.count(css(".earned")) == 0
}

test "saved progress that can't be read is a fresh start, and a full disk doesn't stop the drill" {
  set_time_limit(2m)
  (tab, _) = open_drill(novice)
  tab.store(:local, "progress", `{"seed": 1, "hill": {"level": 99}}`)
  tab.reload()
  expect tab.count(css(".earned")) == 0
  tab.set_storage_full(true)
  for number in 2..=3 {
    tab.click("Pick the stream instead")
    tab.click("Alder Brook")
    tab.click("Next map")
    expect tab.has_text(css(".map-bar"), "Map {number} ·")
  }
}

test "a right pick on a map for drawing is counted but earns no level, as she's told beforehand" {
  set_time_limit(2m)
  (tab, question) = open_drill(novice)
  expect tab.count(css(".task .alert")) == 0
  tab.click("Pick the stream instead")
  expect tab.has_text(css(".task .alert"), "counts as right, but earns no level")
  tab.click(question.stream.title)
  expect tab.texts(css(".score")) == ["1 of 1 right"] and tab.count(css(".earned")) == 0
  expect tab.texts(css(".skills li small"))[0] == "Shading 100%"
  expect tab.texts(css(".forecast")) == ["On to valleys, with 100% shading"]
}

test "a wrong pick on a map for drawing costs a level" {
  set_time_limit(2m)
  (tab, question) = open_drill(with_every_skill(novice, Skill { level: 1 }))
  tab.click("Pick the stream instead")
  tab.click(if question.stream == :alder { "Birch Creek" } else { "Alder Brook" })
  expect tab.texts(css(".score")) == ["0 of 1 right"] and tab.count(css(".earned")) == 3
}

test "a map for picking earns a level, whether she picks or draws" {
  set_time_limit(2m)
  is_drawn = each(false, true)
  (tab, question) = open_drill(Progress { ..novice, answered: 2 })
  expect tab.count(css(".task .alert")) == 0
  if is_drawn {
    tab.click("Draw the path instead")
    trace_water(tab, question)
    tab.click("Let it rain")
  } else {
    tab.click(question.stream.title)
  }

  expect tab.texts(css(".score")) == ["1 of 3 right"] and tab.count(css(".earned")) == 1
  expect tab.texts(css(".skills li small"))[0] == "Shading 60%"
}

test "a right outline earns a level, and counts once though it's answered in two tabs" {
  set_time_limit(3m)
  (tab, culvert) = open_culvert(fifth_map)
  drag_through(tab, along_divide(culvert))
  tab.click("Let it rain")
  expect tab.texts(css(".task h2")) == ["That's the ground that drains here"]
  expect tab.texts(css(".score")) == ["1 of 5 right"]
  expect tab.texts(css(".skills li small"))[0] == "Shading 60%"
  answered = tab.stored(:local, "progress") else panic("it's saved")

  // The other tab is dealt the same map, and sleeps through that answer.
  tab.store(:local, "progress", json.encode(fifth_map), is_heard: false)
  other = open_tab("/")
  other.store(:local, "progress", answered, is_heard: false)
  drag_through(other, along_divide(culvert).reversed())
  other.click("Let it rain")
  expect other.texts(css(".task h2")) == ["That's the ground that drains here"]
  expect other.texts(css(".score")) == ["1 of 5 right"] and other.count(css(".earned")) == 1
}
