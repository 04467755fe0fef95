// Blames an attempt on its first wrong turn, and on nothing else.
import ./faults { Fault, fault_at_tip, is_sound, parting }
import ./geometry { Point }
import ./question { Question }

// `at` is the position in the line of the first point that's wrong.
pub data WrongTurn { at: Size, fault: Fault }

pub fn first_wrong_turn(question: Question, line: [Point]) -> WrongTurn? {
  claim if result is some(turn) {
    turn.at < line.size and fault_at_tip(question, line[..turn.at + 1]) == turn.fault
  }

  claim every at in 0..(result?.at else line.size) { is_sound(question, line[..at + 1]) }

  // A line that touches a wrong stream is never passed.
  claim if result is none {
    every at in 0..line.size {
      (question.land.stream_at(line[at]) else question.stream) == question.stream
    }
  }

  // Nor is one that's ever more than 5 m above a point that it has already passed.
  claim if result is none {
    every later in 0..line.size {
      every earlier in 0..later {
        question.land.ground.height_at(line[later]) - question.land.ground.height_at(line[earlier])
          <= 5.0
      }
    }
  }

  for at in 0..line.size {
    if fault_at_tip(question, line[..at + 1]) is some(fault) { return WrongTurn { at, fault } }
  }

  none
}

// Once a line has gone wrong, nothing that's drawn after it can move the blame or add to it.
pub proof fn later_turns_do_not_count(question: Question, line: [Point], drawn: Size) {
  require drawn <= line.size
  claim if first_wrong_turn(question, line[..drawn]) returns so_far {
    if first_wrong_turn(question, line) returns in_the_end {
      so_far is none or in_the_end == so_far
    }
  }
}

// The stretch of the line that led to its wrong turn, from where it began to climb or to stray.
pub fn wrong_stretch(question: Question, line: [Point], turn: WrongTurn) -> List<Point> {
  so_far = line[..turn.at + 1]
  heights = so_far.map(point => question.land.ground.height_at(point))
  lowest = List.filled_by(heights.size, i => i).min_by(i => heights[i]) else turn.at
  so_far[min(lowest, parting(question, so_far))..]
}
