import ./geometry { Point }
import ./judge { WrongTurn, first_wrong_turn, wrong_stretch }
import ./question { ask }
import ./samples { line_through, roof }

test "the figures in a verdict match the ground" {
  question = ask(roof(), Point(700, 300)) else panic("the drop is fair")

  // The bank is 185 m east, which takes 42 steps of 5 m down a slope of 0.2236.
  expect journey(question) == "The drop runs 210 m to Birch Creek, and falls 47 m."

  // This goes 50 m down, and then back up at 0.22, so it passes 5 m of climb after 25 m more.
  line = line_through([question.drop, Point(740, 330), question.drop])
  turn = first_wrong_turn(question, line) else panic("it climbs")
  verdict = Verdict { task: :draw, line, reached: :birch, wrong_turn: turn }
  expect headline(verdict) == "Your line climbs a hillside"
  expect finding(question, verdict)
    == "Its first wrong turn is at the red ring, 75 m along, where it has risen 6 m."
  expect wrong_stretch(question, line, turn) == line_through([Point(740, 330), Point(720, 315)])
}

fn told_and_counted(fault: Fault) -> (Text, Landform?) {
  verdict = Verdict {
    task: :draw,
    line: [Point(0, 0)],
    reached: :birch,
    wrong_turn: WrongTurn { at: 0, fault },
  }

  (headline(verdict), verdict.misread())
}

test told_and_counted {
  :climbs_hill    => ("Your line climbs a hillside", :hill)
  :climbs_valley  => ("Your line climbs up a valley", :valley)
  :climbs_ridge   => ("Your line climbs up a ridge", :ridge)
  :follows_ridge  => ("Your line follows a ridge", :ridge)
  :crosses_saddle => ("Your line takes a saddle the wrong way", :saddle)
  :leaves_valley  => ("Your line leaves the valley floor", :valley)
  :cuts_across    => ("Your line cuts across the slope", :hill)
}
