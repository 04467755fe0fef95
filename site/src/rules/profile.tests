import ./judge { drop_wrong_turn }
import ./question { ask }
import ./samples { line_through, roof }

test "a line that climbs rises above the drop, while the water only falls" {
  question = ask(roof(), Point(700, 300)) else panic("the drop is fair")
  line = line_through([question.drop, Point(660, 270), Point(885, 270)])
  verdict = DropVerdict {
    task: :draw,
    line,
    reached: :birch,
    wrong_turn: drop_wrong_turn(question, line),
  }

  profile = profile_of(question, verdict, Point(260, 58))

  // The drop is at 210 m, her line tops out 11 m above that, and the water falls 47 m.
  expect [profile.highest, profile.lowest, profile.length].map(n => n.round())
    == [221.0, 163.0, 260.0]
  expect profile.water[0].distance(Point(0, 11)) < 0.1
  expect profile.water[profile.water.size - 1].distance(Point(210, 58)) < 0.1
  expect (profile.wrong_turn else panic("it climbs")).distance(Point(25, 5.5)) < 0.1
}
