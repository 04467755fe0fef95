import math { tau }
import ./geometry { heading, steps_between }
import ./ground { Ground }
import ./land { Land }
import ./question { ask }
import ./samples { line_through, pass, question_of, roof, sample_round, wrong_answers }

// Judges a line that starts at the drop, and gives its fault and where that was found.
fn blame(land: Land, corners: [Point]) -> (DropFault, Point)? {
  line = line_through(corners)
  turn = try drop_wrong_turn(ask(land, corners[0]) else panic("the drop is fair"), line)
  (turn.fault, Point(line[turn.at].x.round(), line[turn.at].y.round()))
}

fn fault_of(land: Land, corners: [Point]) -> DropFault? {
  blame(land, corners).map(found => found.0)
}

test "a line down the slope passes, even if it wobbles" {
  expect blame(roof(), [Point(600, 300), Point(890, 445)]) is none
  expect blame(roof(), [Point(600, 300), Point(590, 310), Point(700, 325), Point(890, 480)]) is none
}

test "a line that turns back up the water's own path is caught once it has climbed 5 m" {
  // The slope is 0.2 eastward, so the first point that's more than 5 m up is 30 m back.
  found = blame(roof(), [Point(600, 300), Point(801, 400), Point(701, 400)]) else panic("it climbs")
  expect found.0 == :climbs_hill and 771.0 <= found.1.x <= 776.0
}

test "a line along the crest follows a ridge, or climbs it" {
  expect fault_of(roof(), [Point(535, 300), Point(510, 600)]) == :follows_ridge
  expect fault_of(roof(), [Point(535, 300), Point(530, 100)]) == :climbs_ridge
}

test "a line that falls, but not square to the contours, cuts across the slope" {
  // After 50 m it's 44.7 m from the water's path, and the leeway there is 43.3 m.
  expect blame(roof(), [Point(700, 300), Point(700, 600)])
    == (DropFault.cuts_across, Point(700, 350))
}

// The water runs due east to x = 900, so a line can go north or south without climbing.
fn ramp() -> Land {
  ground = Ground(101, 61, point => {
    0.2 * (point.x - 900.0).abs() - if point.x >= 900.0 { 0.001 * point.y } else { 0.0 }
  })

  Land(ground, [Point(900, 20)])
}

test "a line may stray exactly 70 m once it has come far enough, and no more" {
  expect blame(ramp(), [Point(100, 300), Point(700, 370)]) is none
  expect blame(ramp(), [Point(100, 300), Point(700, 370.01)])
    == (DropFault.cuts_across, Point(700, 370))
}

test "a point may stray 55 m at 120 m from the drop, and 70 m from 210 m on, however it got there" {
  (from_drop, leeway) = each((120.0, 55.0), (210.0, 70.0), (400.0, 70.0))
  wiggles = each(0, 24)  // Each adds 20 m to the line.
  drop = Point(100, 300)
  scribble = List.filled_by(2 * wiggles + 1, i => drop + Point(0, F64(i % 2) * 10.0))

  // The path's points are 5 m apart, so the nearest can be 6 cm further off than the path itself.
  for (stray, is_wrong) in [(leeway - 0.1, false), (leeway + 0.01, true)] {
    end = drop + Point((from_drop * from_drop - stray * stray).sqrt(), stray)
    expect (blame(ramp(), scribble + [end]) is not none) == is_wrong
  }
}

test "a line over a saddle is blamed on the saddle, whether it comes from above or below" {
  expect fault_of(pass(), [Point(545, 420), Point(500, 500), Point(110, 520)]) == :crosses_saddle
  expect fault_of(pass(), [Point(570, 500), Point(110, 500)]) == :crosses_saddle
}

test "a line near a saddle isn't blamed on it if it doesn't head over it" {
  expect fault_of(pass(), [Point(570, 500), Point(890, 530)]) is none

  // This one is out of its leeway after 50 m, when it has risen by only a meter.
  expect fault_of(pass(), [Point(590, 500), Point(590, 800)]) == :cuts_across
}

test "a line that climbs the hill beside a saddle isn't blamed on the saddle" {
  expect fault_of(pass(), [Point(540, 420), Point(470, 380)]) == :climbs_hill
}

test "a line that runs beside a saddle's divide, and never toward it, follows the ridge" {
  expect fault_of(pass(), [Point(540, 470), Point(540, 800)]) == :follows_ridge
}

test "a line that's blamed on a saddle is shown one that it leaves on the other side from the water" {
  set_time_limit(3m)
  var shown = 0
  for seed in 0..24 {
    question = question_of(sample_round(seed))
    for bearing in 0..72 {
      direction = heading(tau * F64(bearing) / 72.0)
      line = [question.drop] + steps_between(question.drop, question.drop + direction * 300.0, 5.0)
      turn = drop_wrong_turn(question, line) else continue
      found = misread_saddle(question, line, turn)
      expect (found is not none) == (turn.fault == :crosses_saddle)
      saddle = found else continue
      water = question.path.last_where(point => point.distance(saddle.place) <= 130.0)
        else panic("the water passes the saddle")
      expect saddle.side_of(water) * saddle.side_of(question.drop + direction * 1000.0) < 0.0
      shown += 1
    }
  }

  expect shown > 100
}

// Whether a step of the line passes from one side of the saddle to the other, within 70 m of it.
fn goes_through_dashes(line: [Point], saddle: Saddle) -> Bool {
  for at in 1..line.size {
    steps = [line[at - 1]] + steps_between(line[at - 1], line[at], 0.01)
    for i in 1..steps.size {
      changes_side = saddle.side_of(steps[i - 1]) * saddle.side_of(steps[i]) <= 0.0
      if changes_side and steps[i].distance(saddle.place) <= 70.01 { return true }
    }
  }

  false
}

test "a saddle is blamed only by a line that has crossed its dashes or come nearer to it" {
  set_time_limit(3m)
  var nearer = 0, only_crossed = 0
  for seed in [2, 3, 7, 11, 15, 19, 23, 457] {
    land = question_of(sample_round(seed)).land
    for saddle in land.saddles {
      for bearing in 0..8 {
        question = ask(land, saddle.place + heading(tau * F64(bearing) / 8.0) * 55.0) else continue
        for verdict in wrong_answers(question) {
          turn = verdict.wrong_turn else panic("it's wrong")
          blamed = misread_saddle(question, verdict.line, turn) else continue
          if verdict.line[turn.at].distance(blamed.place) < question.drop.distance(blamed.place) {
            nearer += 1
          } else {
            expect goes_through_dashes(verdict.line[..turn.at + 1], blamed)
            only_crossed += 1
          }
        }
      }
    }
  }

  expect nearer > 100 and only_crossed > 0
}

test "a line up a knoll or past its top is blamed on the hill, and not on a ridge" {
  slope = roof().ground
  ground = Ground(101, 101, point => {
    slope.height_at(point) + max(0.0, 75.0 - point.distance(Point(650, 300)) / 2.0)
  })

  land = Land(ground, [Point(900, 20)])
  expect fault_of(land, [Point(760, 300), Point(650, 300)]) == :climbs_hill
  expect fault_of(land, [Point(700, 315), Point(680, 370)]) == :cuts_across
}

test "a line that goes up a dry valley, or out of it, is blamed on the valley" {
  dry = Land(roof().ground, [Point(100, 20), Point(900, 700)])
  expect fault_of(dry, [Point(900, 300), Point(900, 100)]) == :climbs_valley
  expect fault_of(dry, [Point(900, 300), Point(900, 400), Point(700, 420)]) == :climbs_out
}

test "a line that comes down a slope into a valley, and then leaves it, is blamed on the valley" {
  dry = Land(roof().ground, [Point(100, 20), Point(900, 700)])
  expect fault_of(dry, [Point(700, 200), Point(900, 300), Point(900, 450), Point(700, 470)])
    == :climbs_out
}

test "a line up a ridge is blamed on the ridge until it's within 150 m of the summit" {
  slope = roof().ground
  ground = Ground(101, 101, point => slope.height_at(point) - 0.2 * max(0.0, 200.0 - point.y))
  land = Land(ground, [Point(100, 220), Point(900, 220)])
  expect land.summits == [Point(500, 200)]
  expect fault_of(land, [Point(535, 400), Point(530, 200)]) == :climbs_ridge
  expect fault_of(land, [Point(535, 380), Point(530, 200)]) == :climbs_hill
}

test "a line with two wrong turns is blamed on whichever came first" {
  drop = Point(535, 300)
  expect fault_of(roof(), [drop, Point(510, 600), Point(510, 100)]) == :follows_ridge
  expect fault_of(roof(), [drop, Point(530, 100), Point(510, 600)]) == :climbs_ridge
}
