// The verdict on her answer, for a drop that she drew or picked, or for an outline.
import ./culvert { Culvert }
import ./detour { easiest_way, leads_to }
import ./geometry { Point }
import ./judge { DropWrongTurn, drop_wrong_turn }
import ./land { Stream }
import ./landforms { Landform }
import ./outline { OutlineWrongTurn, closes_at, is_good_outline, outline_wrong_turn }
import ./question { Question }
import ./sketch { Sketch }

pub type Task = draw | pick

pub data DropVerdict { task: Task, line: List<Point>, reached: Stream, wrong_turn: DropWrongTurn? }

// The one landform that the attempt is blamed on, or none if it was right.
pub fn DropVerdict.misread(self) -> Landform? {
  claim if @wrong_turn is some(turn) { result == turn.fault.landform } else { result is none }

  @wrong_turn.map(turn => turn.fault.landform)
}

// A line that hasn't reached a stream isn't an answer yet.
pub fn judge_drop_sketch(sketch: Sketch) -> DropVerdict? {
  claim (result is not none) == (sketch.puzzle is :drop(_) and sketch.is_finished)
  claim if result is some(verdict) and sketch.puzzle is :drop(question) {
    verdict.wrong_turn == drop_wrong_turn(question, sketch.line)
  }

  claim if result is some(verdict) and sketch.puzzle is :drop(question) {
    verdict.task == :draw
      and identical(verdict.line, sketch.line)
      and leads_to(question.land, verdict.line, question.drop, verdict.reached)
  }

  // She's never praised for a line to a wrong stream.
  claim if result is some(verdict) and verdict.wrong_turn is none {
    sketch.puzzle is :drop(question) and verdict.reached == question.stream
  }

  :drop(asked) = sketch.puzzle else return none
  reached = try sketch.reached()
  wrong_turn = drop_wrong_turn(asked, sketch.line)
  DropVerdict { task: :draw, line: sketch.line, reached, wrong_turn }
}

pub fn judge_pick(question: Question, stream: Stream) -> DropVerdict {
  claim (result.wrong_turn is none) == (stream == question.stream)
  claim result.task == :pick and result.reached == stream

  // The blame is the first wrong turn of a line from the drop to the stream that she chose.
  claim if stream != question.stream {
    leads_to(question.land, result.line, question.drop, stream)
      and result.wrong_turn == drop_wrong_turn(question, result.line)
  }

  if stream == question.stream {
    return DropVerdict { task: :pick, line: [], reached: stream, wrong_turn: none }
  }

  line = easiest_way(question.land, question.drop, stream)
  DropVerdict { task: :pick, line, reached: stream, wrong_turn: drop_wrong_turn(question, line) }
}

// Its line includes the straight run back to the culvert.
pub data OutlineVerdict { line: List<Point>, wrong_turn: OutlineWrongTurn? }

// An outline that hasn't closed isn't an answer yet.
pub fn judge_outline_sketch(sketch: Sketch) -> OutlineVerdict? {
  claim (result is not none)
    == (sketch.puzzle is :culvert(culvert)
      and closes_at(culvert.place(), sketch.line, sketch.line.size - 1))

  claim if result is some(verdict) and sketch.puzzle is :culvert(culvert) {
    verdict.wrong_turn == outline_wrong_turn(culvert.land(), culvert.divide, sketch.line)
      and (verdict.wrong_turn is none)
        == is_good_outline(culvert.land().ground, culvert.divide, sketch.line)
      and identical(verdict.line[..sketch.line.size], sketch.line[..])
  }

  :culvert(asked) = sketch.puzzle else return none
  if not sketch.is_finished { return none }
  wrong_turn = outline_wrong_turn(asked.land(), asked.divide, sketch.line)
  OutlineVerdict { line: sketch.shown(), wrong_turn }
}

// A verdict of either kind, together with what was asked.
pub type Verdict = drop(Question, DropVerdict) | culvert(Culvert, OutlineVerdict)

pub fn judge_sketch(sketch: Sketch) -> Verdict? {
  claim (result is not none) == sketch.is_finished

  match sketch.puzzle {
    :drop(question) => :drop(question, try judge_drop_sketch(sketch))
    :culvert(culvert) => :culvert(culvert, try judge_outline_sketch(sketch))
  }
}

pub fn Verdict.task(self) -> Task {
  if self is :drop(_, verdict) { verdict.task } else { :draw }
}

pub fn Verdict.misread(self) -> Landform? {
  match self {
    :drop(_, verdict) => verdict.misread()
    :culvert(_, verdict) => verdict.wrong_turn?.landform
  }
}

// Where the red ring goes, if she went wrong.
pub fn Verdict.ringed(self) -> Point? {
  match self {
    :drop(_, verdict) => verdict.wrong_turn.map(turn => verdict.line[turn.at])
    :culvert(_, verdict) => verdict.wrong_turn.map(turn => verdict.line[turn.at])
  }
}
