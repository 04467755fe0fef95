// Practice with a drop of her own.
import json
import test_tabs { BrowserTab, css, open_tab }
import ./helpers {
  along_divide, drag_through, drawn, fifth_map, map, marked, novice, open_answered, open_culvert,
  open_drill, pen_tip, practice_at, shading_of, trace_uphill, trace_water,
}
import ./rules/geometry { Point }
import ./rules/progress { Progress, Skill }
import ./rules/round { deal }
import ./rules/samples { question_of }

with test_tabs

const notice = "Practice: this doesn't count"
const prompt = "Press where the next drop should fall"

// Rain from the slope runs down to its foot, which is in Cedar Run.
const slope = Point(1100, 860)
const foot_of_slope = Point(1241, 683)

fn saved_in(tab: BrowserTab) -> Text { tab.stored(:local, "progress") else panic("it's saved") }

test "a drop of her own is placed on a clean map, and is judged as any other" {
  set_time_limit(2m)
  tab = open_answered()
  before = saved_in(tab)
  tab.click("Downpour")
  expect not tab.is_visible(notice)
  tab.click("Try another drop")
  expect tab.is_visible(prompt) and tab.is_visible(notice) and shading_of(tab) == "opacity: 1;"
  expect tab.count(css("#map :is(.drop, polyline), .trickles")) == 0
  expect not tab.is_visible("Downpour") and not tab.is_visible("3D model")

  drag_through(tab, [slope])
  expect marked(tab, ".drop").distance(slope) < 1.0 and drawn(tab, ".pen-line").size == 1
  expect tab.is_visible(notice) and not tab.is_visible("Downpour")
  drag_through(tab, [slope, foot_of_slope])
  tab.click("Let it rain")
  expect tab.texts(css(".task h2")) == ["That's where the water runs"]
  expect tab.texts(css(".journey")) == ["The drop runs 210 m to Cedar Run, and falls 48 m."]
  expect tab.is_visible(notice) and tab.is_visible("Downpour") and saved_in(tab) == before
}

test "a practice line that climbs is ringed where it first did, and costs nothing" {
  set_time_limit(2m)
  tab = open_answered()
  before = saved_in(tab)
  practice_at(tab, slope)
  drag_through(tab, [slope, Point(1054, 898), foot_of_slope])
  tab.click("Let it rain")
  expect tab.texts(css(".task h2")) == ["Your line climbs a hillside"]
  expect marked(tab, ".wrong-turn").distance(Point(1086, 872)) <= 10.0
  expect tab.texts(css(".score")) == ["1 of 1 right"] and saved_in(tab) == before
  expect tab.texts(css(".skills li small"))[0] == "Shading 60%"
  expect tab.texts(css(".forecast")) == ["On to valleys, with 100% shading"]
}

test "no drop falls in a stream or where it runs off the map, and a pick has no note on levels" {
  set_time_limit(2m)
  tab = open_answered()
  tab.click("Try another drop")
  for (place, why) in [
    (Point(606, 861), "That's in Alder Brook, so choose dry ground."),
    (Point(1500, 100), "Rain from there runs off the map before it reaches a stream."),
  ] {
    drag_through(tab, [place])
    expect tab.texts(css(".task [role=status]")) == [why]
    expect tab.count(css(".drop")) == 0 and tab.is_visible(prompt)
  }

  drag_through(tab, [Point(860, 400)])
  tab.click("Pick the stream instead")
  expect tab.count(css(".task .alert")) == 0
  tab.click("Birch Creek")
  expect tab.texts(css(".task h2")) == ["That's where the water runs"]
  expect tab.texts(css(".journey")) == ["The drop runs 230 m to Birch Creek, and falls 37 m."]
}

test "practice on a culvert's map waits for her outline, and then leaves the culvert out" {
  set_time_limit(2m)
  (tab, culvert) = open_culvert(fifth_map)
  expect marked(tab, ".culvert").distance(Point(1020, 973)) < 1.0
  drag_through(tab, along_divide(culvert))
  expect not tab.is_visible("Try another drop")
  tab.click("Let it rain")
  tab.click("Try another drop")
  expect tab.count(css(".culvert, .tint, .divide, .judged")) == 0

  drag_through(tab, [Point(500, 720)])
  drag_through(tab, [Point(500, 720), Point(200, 880)])
  expect culvert.land().stream_at(pen_tip(tab)) == :dipper and pen_tip(tab).x > 300.0
  tab.click("Let it rain")
  expect tab.has_text(css(".journey"), "The drop runs 195 m to Dipper Beck")
  tab.click("Downpour")
  expect tab.count(css(".trickles.cedar")) == 1 and tab.count(css(".drained, .tint, .divide")) == 0
  expect tab.has_text(css(".map-bar"), "each color feeds one stream")
  tab.click("3D model")
  expect tab.count(css(".model .runoff")) == 1 and tab.count(css(".model .divide")) == 0
}

test "on a phone, a tap places a drop to draw from, though the map was dealt for picking" {
  set_time_limit(2m)
  (tab, question) = open_drill(Progress { ..novice, answered: 2 })
  tab.resize(390, 800)
  tab.click(question.stream.title)
  expect not tab.overflows_horizontally(css("html"))
  practice_at(tab, Point(1100, 200), pointer: :finger)
  expect tab.texts(css(".task h2")) == ["Where does this raindrop run?"]
  expect marked(tab, ".drop").distance(Point(1100, 200)) < 5.0 and tab.is_disabled("Undo")
  tab.click("Pick the stream instead")
  tab.click("Alder Brook")
  expect tab.has_text(css(".journey"), "The drop runs 195 m to Alder Brook")
}

fn contours_in(tab: BrowserTab) -> Text? { tab.attribute(css(".contour:nth-of-type(5)"), "d") }

test "wherever she leaves off practicing, the next map is the one that would have come anyway" {
  set_time_limit(4m)
  (stage, is_by_reload) = (each("placing", "drawing", "judged"), each(false, true))
  tab = open_answered()
  (before, first_contours) = (saved_in(tab), contours_in(tab))
  match stage {
    "placing" => tab.click("Try another drop")
    "drawing" => {
      practice_at(tab, slope)
      drag_through(tab, [slope, slope.toward(foot_of_slope, 0.5)])
    }
    else => for stream in ["Alder Brook", "Cedar Run", "Birch Creek"] {
      practice_at(tab, slope)
      tab.click("Pick the stream instead")
      tab.click(stream)
    }
  }

  expect tab.texts(css(".forecast")) == ["On to valleys, with 100% shading"]
  expect contours_in(tab) == first_contours and saved_in(tab) == before
  if is_by_reload { tab.reload() } else { tab.click("Next map") }
  earned = Progress { ..novice, answered: 1, right: 1, focus: :valley, hill: Skill { level: 1 } }
  second = question_of(deal(earned))
  expect marked(tab, ".drop").distance(second.drop) < 0.1 and contours_in(tab) != first_contours
  expect tab.has_text(css(".map-bar"), "Map 2 ·") and not tab.has_text(css("main"), "Practice")
  expect not tab.is_visible("Next map")
  trace_water(tab, second)
  tab.click("Let it rain")
  expect tab.texts(css(".score")) == ["2 of 2 right"]
}

test "after a misreading, practice has the shading that was dealt, and doesn't make it good" {
  set_time_limit(2m)
  (tab, question) = open_drill(Progress { ..novice, hill: Skill { level: 2 } })
  trace_uphill(tab, question)
  tab.click("Let it rain")
  before = saved_in(tab)
  tab.click("3D model")
  tab.click("Try another drop")
  expect shading_of(tab) == "opacity: 0.3;" and tab.is_focused(map())
  drag_through(tab, [slope])
  expect shading_of(tab) == "opacity: 0.3;"
  drag_through(tab, [slope, foot_of_slope])
  tab.click("Let it rain")
  expect tab.texts(css(".task h2")) == ["That's where the water runs"]
  expect shading_of(tab) == "opacity: 1;" and saved_in(tab) == before
  expect tab.texts(css(".forecast")) == ["More hills next, with 60% shading"]
}

test "practice goes on while another tab answers the next map, and doesn't undo that answer" {
  set_time_limit(2m)
  tab = open_answered()
  other = open_tab("/")
  practice_at(tab, slope)
  other.click("Pick the stream instead")
  other.click("Alder Brook")
  answered = saved_in(other)
  expect tab.has_text(css(".score"), "of 2 right") and marked(tab, ".drop").distance(slope) < 1.0
  drag_through(tab, [slope, foot_of_slope])
  tab.click("Let it rain")
  expect tab.is_visible(notice) and saved_in(tab) == answered
  tab.click("Next map")
  expect tab.has_text(css(".map-bar"), "Map 3 ·")
}

test "a practice answer isn't saved, even if her progress is back to what the map was dealt for" {
  set_time_limit(2m)
  tab = open_answered()
  practice_at(tab, slope)
  tab.store(:local, "progress", json.encode(novice))
  drag_through(tab, [slope, foot_of_slope])
  tab.click("Let it rain")
  expect tab.is_visible("That's where the water runs") and saved_in(tab) == json.encode(novice)
}

test "in the close-up, a drop falls where she presses, and a drag from there draws nothing" {
  set_time_limit(2m)
  (tab, place) = (open_answered(), Point(860, 400))
  tab.set_reduced_motion(true)
  tab.click("Zoom in")
  tab.click("Try another drop")

  // Neither a touch that turns into a scroll nor the other button places anything.
  tab.finger_down(map(), place.x, place.y)
  tab.cancel_touch()
  tab.right_click(map())
  expect tab.is_visible("Zoom out") and tab.count(css(".drop, .task .alert")) == 0

  drag_through(tab, [place, place - Point(100, 100)])
  expect marked(tab, ".drop").distance(place) < 1.0 and tab.is_disabled("Undo")
  drag_through(tab, [place, place - Point(60, 0)])
  tab.click("Clear")
  expect drawn(tab, ".pen-line") == [marked(tab, ".drop")]
}

test "starting over ends practice" {
  set_time_limit(2m)
  tab = open_answered()
  tab.click("Try another drop")
  tab.click("Start over")
  tab.click("Erase")
  expect not tab.is_visible(notice) and not tab.is_visible("Next map")
  expect tab.count(css(".drop, .pen-line")) == 2
}
