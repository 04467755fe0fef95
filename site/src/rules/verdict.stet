// The outcome of an attempt, whether it was drawn or picked.
import ./detour { easiest_way, leads_to }
import ./geometry { Point }
import ./judge { WrongTurn, first_wrong_turn }
import ./land { Stream }
import ./landforms { Landform }
import ./question { Question }
import ./sketch { Sketch }

pub type Task = draw | pick

pub data Verdict { task: Task, line: List<Point>, reached: Stream, wrong_turn: WrongTurn? }

// The one landform that the attempt is blamed on, or none if it was right.
pub fn Verdict.misread(self) -> Landform? {
  claim if @wrong_turn is some(turn) { result == turn.fault.landform } else { result is none }

  @wrong_turn.map(turn => turn.fault.landform)
}

// A line that hasn't reached a stream isn't an answer yet.
pub fn judge_sketch(sketch: Sketch) -> Verdict? {
  claim (result is none) == (sketch.reached is none)
  claim if result is some(verdict) {
    verdict.wrong_turn == first_wrong_turn(sketch.question, sketch.line)
  }

  claim if result is some(verdict) {
    verdict.task == :draw
      and identical(verdict.line, sketch.line)
      and leads_to(sketch.question.land, verdict.line, sketch.question.drop, verdict.reached)
  }

  // She's never praised for a line to a wrong stream.
  claim if result is some(verdict) and verdict.wrong_turn is none {
    verdict.reached == sketch.question.stream
  }

  reached = try sketch.reached
  wrong_turn = first_wrong_turn(sketch.question, sketch.line)
  Verdict { task: :draw, line: sketch.line, reached, wrong_turn }
}

pub fn judge_pick(question: Question, stream: Stream) -> Verdict {
  claim (result.wrong_turn is none) == (stream == question.stream)
  claim result.task == :pick and result.reached == stream

  // The blame is the first wrong turn of a line from the drop to the stream that she chose.
  claim if stream != question.stream {
    leads_to(question.land, result.line, question.drop, stream)
      and result.wrong_turn == first_wrong_turn(question, result.line)
  }

  if stream == question.stream {
    return Verdict { task: :pick, line: [], reached: stream, wrong_turn: none }
  }

  line = easiest_way(question.land, question.drop, stream)
  Verdict { task: :pick, line, reached: stream, wrong_turn: first_wrong_turn(question, line) }
}
