// The line that the trainee is drawing.
import ./geometry { Point, has_no_gaps, is_in_range, steps_between }
import ./land { Stream, is_dry_until_end }
import ./question { Question }

// The points are this close together, so that a quick stroke can't jump a ridge or a stream.
const point_spacing = 5.0

// It holds its question, so that it can't be drawn on one map and judged on another.
pub type Sketch {
  pub readonly question: Question,
  pub readonly line: List<Point>,
  pub readonly reached: Stream? = none,
  // How long the line was before each stroke.
  stroke_starts: List<Size> = [],
  is_in_stroke: Bool = false,
}
  // It starts at the drop, has no gaps, and ends at the first stream that it touches.
  claim @line.size >= 1 and identical(@line[0], @question.drop)
  claim has_no_gaps(@line)
  claim is_dry_until_end(@question.land, @line)
  claim @reached == @question.land.stream_at(@line[@line.size - 1])
  // Each stroke drew something, and she can draw on from wherever one began or ended.
  claim every start in @stroke_starts { 1 <= start < @line.size and is_in_range(@line[start - 1]) }
  claim every later in 0..@stroke_starts.size {
    every earlier in 0..later { @stroke_starts[earlier] < @stroke_starts[later] }
  }
  claim @reached is not none or is_in_range(@line[@line.size - 1])

pub fn Sketch.new(question: Question) -> Sketch {
  claim identical(result.question, question) and result.is_blank()

  Sketch { question, line: [question.drop] }
}

pub fn Sketch.tip(self) -> Point { @line[@line.size - 1] }
pub fn Sketch.is_blank(self) -> Bool { @line.size == 1 }

pub fn Sketch.draw_to(edit self, target: Point) {
  spec was = old self
  spec goal = was.question.land.ground.nearest_inside(target)

  // What she has drawn stays, and the line follows the pen until it meets a stream.
  claim identical(@question, was.question)
  claim @line.size >= was.line.size and identical(@line[..was.line.size], was.line[..])
  claim if @reached is none and target.is_finite() and goal.distance(was.tip()) >= 5.0 {
    identical(@tip(), goal)
  }

  if @reached is not none or not target.is_finite() { return }
  end = @question.land.ground.nearest_inside(target)
  if end.distance(@tip()) < point_spacing { return }
  steps = steps_between(@tip(), end, point_spacing)
  if not @is_in_stroke { @stroke_starts.push(@line.size) }
  @is_in_stroke = true
  arrival =
    steps.find_where(point => @question.land.stream_at(point) is not none) else steps.size - 1
  @line.extend(steps[..arrival + 1])
  @reached = @question.land.stream_at(steps[arrival])
}

pub fn Sketch.lift(edit self) { @is_in_stroke = false }

// Takes back the latest stroke.
pub fn Sketch.undo(edit self) {
  @line.truncate(@stroke_starts.pop() else return)
  @reached = none
  @is_in_stroke = false
}
