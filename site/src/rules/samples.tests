// The lands, maps and answers that the tests share. The first lands are simple enough to be worked
// out by hand.
import math { tau }
import ./culvert { Culvert, ask_culvert }
import ./drainage { Drainage, site_at }
import ./geometry { Point, heading, steps_between }
import ./ground { Ground }
import ./judge { drop_wrong_turn }
import ./land { Land }
import ./landforms { Landform }
import ./progress { Progress, Skill }
import ./question { Question }
import ./round { Round, deal }
import ./sketch { Sketch }
import ./verdict { DropVerdict, OutlineVerdict, judge_outline_sketch, judge_pick }

// A divide runs from north to south along x = 500, with `crest` giving its height above the
// streams. Alder Brook runs south along x = 100, and Birch Creek along x = 900.
fn between_streams(southward_fall: F64, crest: fn(Point) -> F64) -> Land {
  ground = Ground(101, 101, point => {
    from_divide = (point.x - 500.0).abs()
    share = (400.0 - from_divide).abs() / 400.0
    200.0 - southward_fall * point.y + share * crest(point)
  })

  Land(ground, [Point(100, 20), Point(900, 20)])
}

// A ridge like a roof. On its sides, water runs two meters outward for each meter south.
pub fn roof() -> Land { between_streams(0.1, _ => 80.0) }

// The divide dips to a saddle at about (500, 500).
pub fn pass() -> Land {
  between_streams(0.02, point => {
    nearness = max(0.0, 1.0 - (point.x - 500.0).abs() / 400.0)
    60.0 + nearness * (point.y - 490.0) * (point.y - 490.0) / 1000.0
  })
}

// A line through the corners, with a point at least every 5 m.
pub fn line_through(corners: [Point]) -> List<Point> {
  var line: List<Point> = [corners[0]]
  for i in 1..corners.size { line.append(steps_between(corners[i - 1], corners[i], 5.0)) }
  line
}

pub fn with_every_skill(progress: Progress, skill: Skill) -> Progress {
  Progress { ..progress, hill: skill, valley: skill, ridge: skill, saddle: skill }
}

// Every twelve seeds cover each focus with each amount of trouble.
pub fn sample_round(seed: Int, answered: Size = 0) -> Round {
  start = Progress { seed: u32(seed), answered, focus: Landform.all[seed % 4] }
  deal(with_every_skill(start, Skill { trouble: seed % 3 }))
}

pub fn question_of(round: Round) -> Question {
  :drop(question) = round.puzzle else panic("the map has a drop")
  question
}

pub fn culvert_of(round: Round) -> Culvert {
  :culvert(culvert) = round.puzzle else panic("the map has a culvert")
  culvert
}

// The verdicts against straight lines in 72 directions, and against each wrong pick.
pub fn wrong_answers(question: Question) -> List<DropVerdict> {
  var verdicts = question.land.courses.map(course => judge_pick(question, course.stream))
  for bearing in 0..72 {
    end = question.drop + heading(tau * F64(bearing) / 72.0) * 300.0
    line = [question.drop] + steps_between(question.drop, end, 5.0)
    wrong_turn = drop_wrong_turn(question, line)
    verdicts.push(DropVerdict { task: :draw, line, reached: question.stream, wrong_turn })
  }

  verdicts.filter(verdict => verdict.wrong_turn is not none)
}

// The ground of seed 3's first map, on which Alder Brook has a fair culvert at (606, 861).
pub fn first_land() -> Land { question_of(deal(Progress { seed: 3 })).land }

pub fn alder_culvert() -> Culvert {
  land = first_land()
  site = site_at(land, Point(606, 861)) else panic("it's in Alder Brook")
  ask_culvert(Drainage(land), site, :hill) else panic("it's fair")
}

// A rough outline of that culvert's ground, which passes.
pub const round_alder: List<Point> = [
  Point(500, 740), Point(520, 510), Point(720, 580), Point(940, 580), Point(970, 920),
  Point(770, 970),
]

// These three go wrong: one bulges out past a saddle and a summit, one leaves by a spur, and one
// sets off up the stream.
pub const bulging: List<Point> =
  round_alder[..3] + [Point(720, 470), Point(1050, 580), Point(940, 600)] + round_alder[4..]

pub const off_the_spur: List<Point> = round_alder[..1] + [Point(380, 740)] + round_alder[1..]
pub const up_the_stream: List<Point> = [Point(687, 803)] + round_alder[2..]

// One stroke, straight from the culvert through the corners and back.
pub fn outline_through(culvert: Culvert, corners: [Point]) -> Sketch {
  var sketch = Sketch(:culvert(culvert))
  for corner in corners + [culvert.place()] { sketch.draw_to(corner) }
  sketch
}

pub fn judged_outline(culvert: Culvert, corners: [Point]) -> OutlineVerdict {
  judge_outline_sketch(outline_through(culvert, corners)) else panic("it closes")
}
