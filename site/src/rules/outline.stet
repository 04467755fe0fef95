// Judges an outline against a divide. Both start at the culvert, and the outline is given as far as
// the point where it closed, from which it runs straight back.
import ./faults { direction_at_tip }
import ./geometry { Point }
import ./ground { Ground, post_spacing }
import ./land { Land }
import ./landforms { Landform, followed }
import ./ring { crossings, encloses, wind_round }

// An outline closes once it has been further than `setting_out` from the culvert, and comes back.
const setting_out = 100.0
const coming_back = 50.0

// How far an outline may be from the divide, on either side.
const leeway = 50.0

// A wrong turn within this many meters of a saddle or a summit is a misreading of it.
const landmark_reach = 100.0

// What an outline encloses is checked this many times from one post to the next, which is every 2
// m.
const checks_per_post = 5

pub type OutlineFault = leaves_out | takes_in | stops_short

// `at` is the position in the line of its first wrong turn, or of its end if it stops short.
pub data OutlineWrongTurn { at: Size, fault: OutlineFault, landform: Landform }

pub spec fn closes_at(culvert: Point, line: [Point], at: Int) -> Bool {
  require 0 <= at < line.size

  line[at].distance(culvert) <= 50.0
    and any earlier in 0..at { line[earlier].distance(culvert) > 100.0 }
}

pub fn is_closed_at(culvert: Point, line: [Point], at: Int) -> Bool {
  require 0 <= at < line.size
  claim result == closes_at(culvert, line, at)

  line[at].distance(culvert) <= coming_back
    and line[..at].any(earlier => earlier.distance(culvert) > setting_out)
}

// What the rules ask of an outline. These are kept apart from the code that judges.
pub spec fn is_good_outline(ground: Ground, divide: [Point], line: [Point]) -> Bool {
  (every point in line { is_by(divide, point) }) and encloses_the_heart(ground, divide, line)
}

spec fn is_by(divide: [Point], point: Point) -> Bool {
  any crest in divide { point.distance(crest) <= 50.0 }
}

// On a 2 m grid over the whole map, it encloses every place that's over 50 m inside the divide.
spec fn encloses_the_heart(ground: Ground, divide: [Point], line: [Point]) -> Bool {
  every south in 0..ground.rows * 5 {
    every east in 0..ground.columns * 5 {
      is_accounted_for(divide, line, Point { x: F64(east) * 2.0, y: F64(south) * 2.0 })
    }
  }
}

spec fn is_accounted_for(divide: [Point], line: [Point], place: Point) -> Bool {
  if encloses(divide, place) and not is_by(divide, place) { encloses(line, place) } else { true }
}

pub fn outline_wrong_turn(land: Land, divide: [Point], line: [Point]) -> OutlineWrongTurn? {
  require line.size >= 1
  claim (result is none) == is_good_outline(land.ground, divide, line)

  // A wrong turn is the first point that strays, and is named from the line up to there.
  claim if result is some(turn) and turn.fault != :stops_short {
    turn.at < line.size
      and not is_by(divide, line[turn.at])
      and (every earlier in 0..turn.at { is_by(divide, line[earlier]) })
      and (turn.fault == :leaves_out) == encloses(divide, line[turn.at])
      and turn.landform == landform_at_tip(land, line[..turn.at + 1])
  }

  claim if result is some(turn) and turn.fault == :stops_short {
    turn.at == line.size - 1
      and turn.landform == :ridge
      and every point in line { is_by(divide, point) }
  }

  if line.find_where(point => not is_near(divide, point)) is some(at) {
    fault: OutlineFault = if encloses(divide, line[at]) { :leaves_out } else { :takes_in }
    return OutlineWrongTurn { at, fault, landform: landform_at_tip(land, line[..at + 1]) }
  }

  if goes_all_round(land.ground, divide, line) { return none }
  OutlineWrongTurn { at: line.size - 1, fault: :stops_short, landform: :ridge }
}

// Once an outline has strayed, nothing that's drawn after it can move the blame or add to it.
pub proof fn later_outline_turns_do_not_count(
  land: Land,
  divide: [Point],
  line: [Point],
  drawn: Size,
) {
  require 1 <= drawn <= line.size
  claim if outline_wrong_turn(land, divide, line[..drawn]) returns so_far {
    if outline_wrong_turn(land, divide, line) returns in_the_end {
      so_far is none or so_far?.fault == :stops_short or in_the_end == so_far
    }
  }
}

fn is_near(divide: [Point], point: Point) -> Bool {
  claim result == is_by(divide, point)

  divide.any(crest => point.distance(crest) <= leeway)
}

fn goes_all_round(ground: Ground, divide: [Point], line: [Point]) -> Bool {
  claim result == encloses_the_heart(ground, divide, line)

  spacing = post_spacing / F64(checks_per_post)
  for south in 0..ground.rows * checks_per_post {
    y = F64(south) * spacing
    (by_divide, by_line) = (crossings(divide, y), crossings(line, y))
    if by_divide.is_empty() { continue }
    for east in 0..ground.columns * checks_per_post {
      x = F64(east) * spacing
      is_left_out = wind_round(by_divide, x) and not wind_round(by_line, x)
      if is_left_out and not is_near(divide, Point(x, y)) { return false }
    }
  }

  true
}

// The landform that a wrong turn at the line's last point counts against.
fn landform_at_tip(land: Land, line: [Point]) -> Landform {
  require line.size >= 1

  tip = line[line.size - 1]
  to_saddle = tip.distance_to_any(land.saddles.map(saddle => saddle.place))
  following = followed(land.ground, tip, direction_at_tip(line))
  blame(to_saddle, tip.distance_to_any(land.summits), following)
}

fn blame(to_saddle: F64, to_summit: F64, following: Landform) -> Landform {
  if to_saddle <= landmark_reach and to_saddle <= to_summit { return :saddle }
  if to_summit <= landmark_reach { return :hill }
  if following == :valley { :valley } else { :ridge }
}
