import ./question { ask }
import ./samples { pass, roof }

test "picking the stream beyond a saddle is blamed on the saddle" {
  question = ask(pass(), Point(545, 400)) else panic("the drop is fair")
  verdict = judge_pick(question, :alder)
  expect verdict.line[0] == question.drop
  expect Point(500, 500).distance_to_any(verdict.line) < 70.0
  expect verdict.misread() == :saddle
  expect judge_pick(question, :birch).misread() is none
}

test "picking the stream behind a plain slope is blamed on the hillside" {
  question = ask(roof(), Point(750, 300)) else panic("the drop is fair")
  expect judge_pick(question, :alder).misread() == :hill
}

test "a line is judged once it reaches a stream, and the right stream doesn't excuse a climb" {
  question = ask(roof(), Point(750, 300)) else panic("the drop is fair")
  var sketch = Sketch(question)
  sketch.draw_to(Point(680, 250))
  expect judge_sketch(sketch) is none
  sketch.draw_to(Point(900, 370))
  verdict = judge_sketch(sketch) else panic("the line is finished")
  expect verdict.reached == question.stream and verdict.wrong_turn?.fault == :climbs_hill
}

test "a line that follows a ridge and then runs down correctly counts against ridges" {
  question = ask(roof(), Point(535, 300)) else panic("the drop is fair")
  var sketch = Sketch(question)
  for corner in [Point(510, 600), Point(900, 795)] { sketch.draw_to(corner) }
  expect judge_sketch(sketch)?.misread() == :ridge
}
