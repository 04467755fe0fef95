import ./geometry { Point }
import ./judge { DropWrongTurn, drop_wrong_turn, wrong_stretch }
import ./question { ask }
import ./samples {
  alder_culvert, bulging, judged_outline, line_through, off_the_spur, question_of, roof,
  round_alder, sample_round, up_the_stream, wrong_answers,
}
import ./verdict { Task }

test "the figures in a verdict match the ground" {
  question = ask(roof(), Point(700, 300)) else panic("the drop is fair")

  // The bank is 185 m east, which takes 42 steps of 5 m down a slope of 0.2236.
  expect journey(question) == "The drop runs 210 m to Birch Creek, and falls 47 m."

  // This goes 50 m down, and then back up at 0.22, so it passes 5 m of climb after 25 m more.
  line = line_through([question.drop, Point(740, 330), question.drop])
  turn = drop_wrong_turn(question, line) else panic("it climbs")
  verdict = DropVerdict { task: :draw, line, reached: :birch, wrong_turn: turn }
  expect drop_headline(verdict) == "Your line climbs a hillside"
  expect drop_finding(question, verdict)
    == "Its first wrong turn is at the red ring, 75 m along, where it has risen 6 m."
  expect wrong_stretch(question, line, turn) == line_through([Point(740, 330), Point(720, 315)])
}

fn told_and_counted(fault: DropFault) -> (Text, Landform?) {
  verdict = DropVerdict {
    task: :draw,
    line: [Point(0, 0)],
    reached: :birch,
    wrong_turn: DropWrongTurn { at: 0, fault },
  }

  (drop_headline(verdict), verdict.misread())
}

test told_and_counted {
  :climbs_hill    => ("Your line climbs a hillside", :hill)
  :climbs_valley  => ("Your line climbs up a valley", :valley)
  :climbs_out     => ("Your line climbs out of a valley", :valley)
  :climbs_ridge   => ("Your line climbs up a ridge", :ridge)
  :follows_ridge  => ("Your line follows a ridge", :ridge)
  :crosses_saddle => ("Your line takes a saddle the wrong way", :saddle)
  :leaves_valley  => ("Your line leaves the valley floor", :valley)
  :cuts_across    => ("Your line cuts across the slope", :hill)
}

test "a verdict that doesn't blame a saddle says that a line climbs exactly if it says that it has risen" {
  set_time_limit(3m)
  var out_of_valleys = Set<Task>()
  for seed in 0..24 {
    question = question_of(sample_round(seed))
    for verdict in wrong_answers(question) {
      if verdict.misread() == :saddle { continue }
      finding = drop_finding(question, verdict) else panic("it's wrong")
      said = headline(:drop(question, verdict)) + finding
      expect said.contains("climbs") == said.contains("has risen")
      if said.contains("climbs out of a valley") { out_of_valleys.add(verdict.task) }
    }
  }

  expect out_of_valleys.size == 2
}

// The headline, the finding and the areas.
fn told_of(culvert: Culvert, corners: [Point]) -> (Text, Text, Text) {
  verdict = judged_outline(culvert, corners)
  finding = outline_finding(culvert, verdict) else ""
  (headline(:culvert(culvert, verdict)), finding, areas(culvert, verdict))
}

test "an outline is told what's wrong with it, where the rain runs from its ring, and both areas" {
  set_time_limit(2m)
  culvert = alder_culvert()
  for corners in [round_alder, round_alder.reversed()] {
    expect told_of(culvert, corners)
      == (
        "That's the ground that drains here",
        "",
        "Your outline encloses 15 hectares. The tinted catchment covers 16 hectares, inside its purple divide.",
      )
  }

  (taken_in, left_out) =
    ("takes in ground that drains elsewhere", "leaves out ground that drains here")
  for (corners, fault, ending) in [
    (bulging, taken_in, "runs to Birch Creek."),
    (bulging.reversed(), taken_in, "runs to Cedar Run."),
    (off_the_spur, taken_in, "meets Alder Brook below the culvert."),
    (up_the_stream, left_out, "meets Alder Brook above the culvert."),
    (round_alder[..1].list(), "doesn't go all the way round", "with ground still left out."),
  ] {
    (said, finding, _) = told_of(culvert, corners)
    expect said == "Your outline {fault}" and finding.ends_with(ending)
  }

  expect fate_of_rain(culvert, Point(1500, 100)) == "runs off the map"
}
