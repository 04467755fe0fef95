import ./outline { OutlineFault }
import ./question { ask }
import ./samples {
  alder_culvert, bulging, judged_outline, off_the_spur, outline_through, pass, roof, round_alder,
  up_the_stream,
}

test "picking the stream beyond a saddle is blamed on the saddle" {
  question = ask(pass(), Point(545, 400)) else panic("the drop is fair")
  verdict = judge_pick(question, :alder)
  expect verdict.line[0] == question.drop
  expect Point(500, 500).distance_to_any(verdict.line) < 70.0
  expect verdict.misread() == :saddle
  expect judge_pick(question, :birch).misread() is none
}

test "picking the stream behind a plain slope is blamed on the hillside" {
  question = ask(roof(), Point(750, 300)) else panic("the drop is fair")
  expect judge_pick(question, :alder).misread() == :hill
}

test "a line is judged once it reaches a stream, and the right stream doesn't excuse a climb" {
  question = ask(roof(), Point(750, 300)) else panic("the drop is fair")
  var sketch = Sketch(:drop(question))
  sketch.draw_to(Point(680, 250))
  expect judge_drop_sketch(sketch) is none
  sketch.draw_to(Point(900, 370))
  verdict = judge_drop_sketch(sketch) else panic("the line is finished")
  expect verdict.reached == question.stream and verdict.wrong_turn?.fault == :climbs_hill
}

test "a line that follows a ridge and then runs down correctly counts against ridges" {
  question = ask(roof(), Point(535, 300)) else panic("the drop is fair")
  var sketch = Sketch(:drop(question))
  for corner in [Point(510, 600), Point(900, 795)] { sketch.draw_to(corner) }
  expect judge_drop_sketch(sketch)?.misread() == :ridge
}

fn is_ringed(
  verdict: OutlineVerdict,
  fault: OutlineFault,
  ring: Point,
  landform: Landform,
) -> Bool {
  turn = verdict.wrong_turn else return false
  turn.fault == fault and turn.landform == landform and verdict.line[turn.at].distance(ring) < 15.0
}

test "a rough outline passes either way round, and so does the divide itself" {
  set_time_limit(2m)
  culvert = alder_culvert()
  for corners in [round_alder, culvert.divide] {
    expect judged_outline(culvert, corners).wrong_turn is none
    expect judged_outline(culvert, corners.reversed()).wrong_turn is none
  }
}

test "an outline is blamed on the landform at its first wrong turn" {
  set_time_limit(2m)
  culvert = alder_culvert()
  expect is_ringed(judged_outline(culvert, bulging), :takes_in, Point(720, 520), :saddle)
  expect is_ringed(judged_outline(culvert, bulging.reversed()), :takes_in, Point(997, 590), :hill)
  expect is_ringed(judged_outline(culvert, off_the_spur), :takes_in, Point(450, 740), :ridge)
  expect is_ringed(judged_outline(culvert, up_the_stream), :leaves_out, Point(651, 829), :valley)
}

test "an outline that only goes out and back is ringed where it closed, if it does close" {
  set_time_limit(2m)
  culvert = alder_culvert()
  expect is_ringed(
    judged_outline(culvert, [Point(500, 740)]),
    :stops_short,
    Point(573, 823),
    :ridge,
  )
  expect judge_outline_sketch(outline_through(culvert, [Point(550, 800)])) is none
}
