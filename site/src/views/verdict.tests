import test_tabs { BrowserTab, css }
import ../helpers {
  along_divide, drag_through, drawn, fifth_map, map, marked, novice, open_culvert, open_drill,
  open_with, open_wrongly_picked, trace_uphill, trace_water,
}
import ../rules/geometry { Point }
import ../rules/land { Stream }
import ../rules/progress { Progress, Skill }
import ../rules/runoff { path_from }
import ../rules/samples { with_every_skill }

with test_tabs

test "a good line is praised, the water's path shows only then, and the next map is new" {
  set_time_limit(2m)
  (tab, question) = open_drill(novice)
  trace_water(tab, question)
  expect tab.count(css(".runoff")) == 0
  tab.click("Let it rain")
  expect tab.texts(css(".task h2")) == ["That's where the water runs"]
  expect tab.texts(css(".journey")) == [wording.journey(question)]
  expect tab.attribute(css(".runoff"), "points") == svg.points(question.path)
  expect tab.count(css(".wrong-turn")) == 0

  tab.click("Next map")
  [start] = drawn(tab, ".pen-line") else panic("the line is blank")
  expect start.distance(question.drop) > 1.0 and tab.count(css(".runoff")) == 0
}

test "a line that follows the water from under the edge of the marker is praised" {
  set_time_limit(2m)
  valley = Skill { trouble: 2 }
  (tab, question) = open_drill(Progress { seed: 1309, answered: 3, focus: :valley, valley })
  water = path_from(question.land.ground, question.drop + Point(10, 10))
  drag_through(tab, List.filled_by(water.size / 6, i => water[i * 6]))
  tab.click("Let it rain")
  expect tab.texts(css(".task h2")) == ["That's where the water runs"]
}

test "a line that climbs is ringed once, where it first did, and can't be changed afterward" {
  set_time_limit(2m)
  (tab, question) = open_drill(novice)
  trace_uphill(tab, question)
  tab.click("Let it rain")
  expect tab.has_text(css(".task h2"), "Your line climbs")
  expect tab.count(css(".wrong-turn")) == 1

  stretch = drawn(tab, "#map .wrong")
  ringed = stretch[stretch.size - 1]
  ground = question.land.ground
  expect 5.0 < ground.height_at(ringed) - ground.height_at(question.drop) < 9.0
  downhill = ground.fall_at(ringed).angle().to_degrees().round()
  expect tab.attribute(css(".wrong-turn"), "transform")
    == "{svg.moved_to(ringed)} rotate({downhill})"

  // From the side, the water only ever sinks, and her line starts by rising.
  depths = drawn(tab, ".side-view polyline.water").map(point => point.y)
  expect depths == depths.sorted() and drawn(tab, ".side-view polyline.hers")[5].y < depths[0]

  // Her line is solid from the drop to the ring, and dashed from there on.
  (judged, rest) = (drawn(tab, "#map .judged"), drawn(tab, "#map .unjudged"))
  expect judged[0].distance(question.drop) < 0.1 and judged.last() == ringed and rest[0] == ringed
  expect drawn(tab, "#map .unjudged-casing") == rest

  // Her line meets the stream below where the water does, so its end is the foot of the chart.
  bank = ground.height_at(rest[rest.size - 1])
  expect tab.texts(css(".side-view .figure"))[1] == "{bank.to_fixed(0)} m"

  drag_through(tab, [Point(100, 100), Point(300, 300)])
  expect drawn(tab, "#map .wrong") == stretch and tab.count(css(".pen-line")) == 0
}

test "a misread saddle is dashed along its divide, and the next map promises more saddles" {
  set_time_limit(2m)
  (tab, question) = open_drill(Progress { seed: 2, answered: 2, focus: :saddle })
  tab.click("Birch Creek")
  expect tab.has_text(css(".finding"), "takes a saddle the wrong way")
  expect tab.texts(css(".forecast")) == ["More saddles next, with 100% shading"]

  // Along the divide, the ground rises both ways from the saddle.
  ends = drawn(tab, "#map .saddle")
  dip = question.land.ground.height_at(ends[0].toward(ends[1], 0.5))
  expect ends.all(end => question.land.ground.height_at(end) > dip)
}

test "the dashed saddle is the one that her line makes for, though another is nearer" {
  set_time_limit(2m)
  (tab, question) = open_drill(with_every_skill(Progress { seed: 188 }, Skill { trouble: 2 }))
  ahead = Point(760, 580)
  drag_through(tab, [question.drop, ahead, question.land.courses[0].path[5]])
  tab.click("Let it rain")
  expect tab.texts(css(".task h2")) == ["Your line takes a saddle the wrong way"]
  ends = drawn(tab, "#map .saddle")
  expect ends[0].toward(ends[1], 0.5).distance(ahead) < 0.1
}

test "the red ring is in view after a long line that was drawn in the close-up" {
  set_time_limit(2m)
  (tab, question) = open_drill(Progress { seed: 4 })
  tab.resize(390, 800)
  tab.set_reduced_motion(true)
  tab.click("Zoom in")

  // She sets off uphill, and the close-up follows her later strokes east to the stream.
  uphill = question.drop - question.land.ground.fall_at(question.drop).unit() * 60.0
  drag_through(tab, [question.drop, uphill])
  for corner in [Point(1000, 900), Point(1330, 950), Point(1330, 780)] {
    drag_through(tab, [corner])
  }

  tab.click("Let it rain")
  expect tab.has_text(css(".finding"), "at the red ring")
  expect tab.bounding_box(css(".wrong-turn circle")).overlaps(tab.bounding_box(css(".board")))
}

test "a wrong straight line is ringed at the same place, though she first wiggles the pen" {
  set_time_limit(2m)
  wiggles = each(0, 12)
  (tab, question) = open_drill(novice)
  tab.focus(map())
  for _ in 0..wiggles {
    tab.press("right")
    tab.press("left")
  }

  drag_through(tab, [question.drop, question.drop.toward(Point(706, 237), 1.1)])
  expect tab.has_text(css(".task"), "Your line reaches Birch Creek")
  tab.click("Let it rain")
  expect tab.texts(css(".task h2")) == ["Your line cuts across the slope"]
  expect drawn(tab, "#map .wrong").last() == Point(550, 367.3)
}

test "the catchment, its divide and both areas show after an outline is judged, and never before" {
  set_time_limit(2m)
  (tab, culvert) = open_culvert(fifth_map)
  drag_through(tab, along_divide(culvert))
  hers = drawn(tab, ".pen-line")
  expect tab.count(css(".tint, .divide, .areas")) == 0 and not tab.is_visible("Downpour")
  tab.click("Let it rain")
  for shown in [".tint", ".divide"] {
    expect tab.attribute(css(shown), "points") == svg.points(smoothed(culvert.divide))
  }

  expect drawn(tab, ".judged") == hers and tab.count(css(".wrong-turn, .runoff, .advice")) == 0
  expect tab.has_text(
    css(".areas"),
    "encloses 14 hectares. The tinted catchment covers 14 hectares",
  )
  tab.click("Next map")
  expect tab.count(css(".tint, .divide, .areas, .culvert")) == 0
}

test "an outline that strays is ringed in view, with the rain's way from there and advice" {
  set_time_limit(2m)
  (tab, culvert) = open_culvert(fifth_map)
  tab.set_reduced_motion(true)
  corners = along_divide(culvert)
  half = corners.size / 2
  drag_through(tab, corners[..half] + [culvert.place()])
  tab.click("Zoom in")
  tab.click("Let it rain")
  expect tab.texts(css(".task h2")) == ["Your outline leaves out ground that drains here"]
  expect tab.has_text(css(".finding"), "above the culvert") and tab.count(css(".advice")) == 1
  expect tab.has_text(css(".areas"), "encloses 7 hectares. The tinted catchment covers 14 hectares")

  // She turned for home at the 569 m summit.
  expect tab.texts(css(".forecast")) == ["More hills next, with 100% shading"]

  (judged, rest, rain) = (drawn(tab, ".judged"), drawn(tab, ".unjudged"), drawn(tab, ".runoff"))
  expect judged.last() == rest[0] and rain[0] == rest[0]
  expect 50.0 < rest[0].distance_to_any(culvert.divide) < 55.1
  expect tab.attribute(css(".wrong-turn"), "transform") == svg.moved_to(rest[0])
  expect rain[rain.size - 1].distance(culvert.place()) < 0.1
  expect tab.bounding_box(css(".wrong-turn circle")).overlaps(tab.bounding_box(css(".board")))
}

test "an outline that goes out and back is ringed where it closed, and counts against ridges" {
  set_time_limit(2m)
  (tab, culvert) = open_culvert(fifth_map)
  drag_through(tab, along_divide(culvert)[..4] + [culvert.place()])
  tab.click("Let it rain")
  expect tab.texts(css(".task h2")) == ["Your outline doesn't go all the way round"]
  expect drawn(tab, ".unjudged")[0].distance(culvert.place()).is_near(47.5, 2.6)
  expect tab.count(css(".wrong-turn")) == 1 and tab.count(css(".runoff")) == 0
  expect tab.texts(css(".forecast")) == ["More ridges next, with 100% shading"]
}

// What a line from the drop through the corners, and on to the stream, is told.
fn told_of_line(tab: BrowserTab, question: Question, corners: [Point], stream: Stream) -> Text {
  course = question.land.courses[Int(stream)].path
  drag_through(tab, [question.drop] + corners + [course[9]])
  tab.click("Let it rain")
  tab.texts(css(".task h2"))[0]
}

test "a line that rises off a valley's floor climbs out of it, and a level one leaves it" {
  set_time_limit(2m)
  (corner, stream, headline, place, advice) = each(
    (
      Point(621, 0),
      Stream.birch,
      "Your line climbs out of a valley",
      "20 m along, where it has risen 5 m.",
      "In a valley the contours make Vs that point uphill",
    ),
    (
      Point(762, 683),
      Stream.alder,
      "Your line leaves the valley floor",
      "65 m along.",
      "Once water is in a valley it stays there",
    ),
  )

  (tab, question) = open_drill(Progress { seed: 213, answered: 2, focus: :valley })
  expect question.drop.distance(Point(621, 542)) < 1.0
  tab.click("Draw the path instead")
  expect told_of_line(tab, question, [corner], stream) == headline
  expect tab.has_text(css(".finding"), place) and tab.has_text(css(".advice"), advice)
  expect tab.texts(css(".skills li small"))[1] == "Shading 100% · 1 misread"
}

test "a line or a pick with its back to a saddle is blamed on the slope that it cuts across" {
  set_time_limit(2m)
  is_picked = each(false, true)
  (tab, question) = open_drill(Progress { seed: 457, answered: 1, focus: :valley })
  expect question.drop.distance(Point(407, 505)) < 1.0
  if is_picked {
    tab.click("Pick the stream instead")
    tab.click("Dipper Beck")
    expect tab.has_text(css(".finding"), "cuts across the slope")
  } else {
    expect told_of_line(tab, question, [Point(600, 505)], :alder)
      == "Your line cuts across the slope"
    expect marked(tab, ".wrong-turn").distance(Point(457, 505)) <= 5.0
  }

  expect tab.count(css("#map .saddle")) == 0
  expect tab.texts(css(".skills li small"))
    == ["Shading 100% · 1 misread", "Shading 100%", "Shading 100%", "Shading 100%"]
}

test "a line that makes for a saddle is blamed on it before it gets there" {
  set_time_limit(2m)
  (tab, question) = open_drill(Progress { seed: 3, answered: 1, focus: :saddle })
  expect question.drop.distance(Point(880, 829)) < 1.0
  expect told_of_line(tab, question, [Point(1000, 771)], :alder)
    == "Your line takes a saddle the wrong way"
  expect tab.has_text(css(".finding"), "44 m along") and tab.count(css("#map .saddle")) == 1
}

test "a line that's pressed point by point is praised, and is charted beside the water" {
  set_time_limit(2m)
  tab = open_with(novice)
  tab.resize(1280, 800)
  expect marked(tab, ".drop").distance(Point(516, 396)) < 1.0
  for place in [Point(571, 409), Point(641, 355), Point(712, 230)] { drag_through(tab, [place]) }
  tab.click("Let it rain")
  expect tab.texts(css(".task h2")) == ["That's where the water runs"]
  expect tab.texts(css(".journey")) == ["The drop runs 285 m to Birch Creek, and falls 84 m."]
  expect tab.texts(css(".side-view text:not(.figure)")) == ["— Water", "— Your line"]
}

test "a wrong pick is told where the easiest way there goes wrong, and that way is charted" {
  set_time_limit(2m)
  tab = open_wrongly_picked()
  expect tab.texts(css(".task h2")) == ["It doesn't reach Alder Brook"]
  expect tab.texts(css(".finding")) == [
    "Even the easiest way there cuts across the slope at the red ring, 82 m along. The arrow points downhill.",
  ]
  expect tab.texts(css(".advice"))
    == ["Water takes the steepest way down, which crosses every contour at a right angle."]
  expect tab.texts(css(".side-view text"))
    == ["525 m", "441 m", "354 m along", "— Water", "— Easiest way"]
}

test "each fault of an outline has its own words, ring and advice, and sets the next landform" {
  set_time_limit(2m)
  (corner, fault, ring, advice, next) = each(
    (
      Point(850, 973),
      "leaves out ground that drains here",
      Point(950, 973),
      "A divide never follows a valley",
      "valleys",
    ),
    (
      Point(1150, 850),
      "takes in ground that drains elsewhere",
      Point(1096, 901),
      "Keep to the crest",
      "ridges",
    ),
    (
      Point(1020, 800),
      "doesn't go all the way round",
      Point(1020, 924),
      "Follow the divide round the head of the stream",
      "ridges",
    ),
  )

  (tab, culvert) = (open_with(fifth_map), Point(1020, 973))
  tab.resize(1280, 800)
  expect marked(tab, ".culvert").distance(culvert) < 1.0
  drag_through(tab, [culvert, corner, culvert])
  tab.click("Let it rain")
  expect tab.texts(css(".task h2")) == ["Your outline {fault}"]
  expect marked(tab, ".wrong-turn").distance(ring) <= 5.0
  expect tab.texts(css(".advice"))[0].starts_with(advice)
  expect tab.texts(css(".forecast")) == ["More {next} next, with 100% shading"]
}
