// Blames a drop's line on its first wrong turn, and on nothing else. outline.stet does the same for
// an outline.
import ./faults { DropFault, fault_at_tip, has_not_climbed, is_good_at, parting, saddle_taken }
import ./geometry { Point, is_in_range }
import ./ground { Ground }
import ./land { Course }
import ./landforms { Saddle }
import ./question { Question, compass_point, stray_limit }
import ./runoff { descends }

part proofs/judge

// `at` is the position in the line of the first point that's wrong.
pub data DropWrongTurn { at: Size, fault: DropFault }

pub fn drop_wrong_turn(question: Question, line: [Point]) -> DropWrongTurn? {
  claim if result is some(turn) {
    turn.at < line.size and fault_at_tip(question, line[..turn.at + 1]) == turn.fault
  }

  claim every at in 0..(result?.at else line.size) { is_good_at(question, line, at) }
  claim if result is some(turn) { not is_good_at(question, line, turn.at) }

  for at in 0..line.size {
    invariant every earlier in 0..at { is_good_at(question, line, earlier) }

    if fault_at_tip(question, line[..at + 1]) is some(fault) { return DropWrongTurn { at, fault } }
  }

  none
}

// The path that's shown as the answer would itself be passed. The ranges rule out an infinity.
pub proof fn the_water_passes(question: Question) {
  require has_ordinary_numbers(question, question.path)
  claim if drop_wrong_turn(question, question.path) returns blame { blame is none }

  prove every at in 0..question.path.size { is_good_at(question, question.path, at) } by {
    water_is_good_at(question, at)
  }
}

// So would the way that rain takes from any of the sixteen compass points on the marker's rim.
pub proof fn rain_from_the_rim_passes(question: Question, bearing: Int, rain: Course) {
  require 0 <= bearing < 16
  require identical(question.land.run_from(compass_point(question.drop, bearing)), some(rain))
  require has_ordinary_numbers(question, rain.path)
  claim if drop_wrong_turn(question, rain.path) returns blame { blame is none }

  prove every at in 0..rain.path.size { is_good_at(question, rain.path, at) } by {
    water_never_climbs(question, rain.path, at)
    one_share_is_the_whole(stray_limit(question.drop, rain.path[at]))
  }
}

spec fn has_ordinary_numbers(question: Question, line: [Point]) -> Bool {
  every point in line {
    is_in_range(point) and question.land.ground.height_at(point).abs() <= 1e6
  }
}

// Once a line has gone wrong, nothing that's drawn after it can move the blame or add to it.
pub proof fn later_drop_turns_do_not_count(question: Question, line: [Point], drawn: Size) {
  require drawn <= line.size
  claim if drop_wrong_turn(question, line[..drawn]) returns so_far {
    if drop_wrong_turn(question, line) returns in_the_end { so_far is none or in_the_end == so_far }
  }
}

// Whether a point has strayed depends only on where it is. So of two lines that come to one place
// without climbing, either both are faulted there or neither is.
pub proof fn the_way_there_earns_nothing(question: Question, line: [Point], other: [Point]) {
  require line.size >= 1 and other.size >= 1
  require identical(line[line.size - 1], other[other.size - 1])
  require has_not_climbed(question, line, line.size - 1)
  require has_not_climbed(question, other, other.size - 1)
  claim if fault_at_tip(question, line) returns fault {
    if fault_at_tip(question, other) returns other_fault {
      (fault is none) == (other_fault is none)
    }
  }
}

// The stretch of the line that led to its wrong turn, from where it began to climb or to stray.
pub fn wrong_stretch(question: Question, line: [Point], turn: DropWrongTurn) -> List<Point> {
  so_far = line[..turn.at + 1]
  heights = so_far.map(point => question.land.ground.height_at(point))
  lowest = List.filled_by(heights.size, i => i).min_by(i => heights[i]) else turn.at
  so_far[min(lowest, parting(question, so_far))..]
}

// The saddle that the wrong turn is blamed on, if it's blamed on one.
pub fn misread_saddle(question: Question, line: [Point], turn: DropWrongTurn) -> Saddle? {
  saddle_taken(question, line[..turn.at + 1])
}
