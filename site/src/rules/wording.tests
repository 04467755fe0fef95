import ./geometry { Point }
import ./judge { first_wrong_turn, wrong_stretch }
import ./question { ask }
import ./samples { line_through, roof }

test "the figures in a verdict match the ground" {
  question = ask(roof(), Point(700, 300)) else panic("the drop is fair")

  // The bank is 185 m east, which takes 42 steps of 5 m down a slope of 0.2236.
  expect journey(question) == "The drop runs 210 m to Birch Creek, and falls 47 m."

  // This goes 50 m down, and then back up at 0.22, so it passes 5 m of climb after 25 m more.
  line = line_through([question.drop, Point(740, 330), question.drop])
  turn = first_wrong_turn(question, line) else panic("it climbs")
  verdict = Verdict { task: :draw, line, reached: :birch, wrong_turn: turn }
  expect headline(verdict) == "Your line climbs a hillside"
  expect finding(question, verdict)
    == "Its first wrong turn is at the red ring, 75 m along, where it has risen 6 m."
  expect wrong_stretch(question, line, turn) == line_through([Point(740, 330), Point(720, 315)])
}
