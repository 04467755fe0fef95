// The line that the trainee is drawing.
import ./geometry { Point, has_no_gaps, is_in_range, point_spacing, steps_between }
import ./land { Stream }
import ./outline { closes_at, is_closed_at }
import ./puzzle { Puzzle }

// It holds its puzzle, so that it can't be drawn on one map and judged on another.
pub type Sketch {
  pub readonly puzzle: Puzzle,
  pub readonly line: List<Point>,
  pub readonly is_finished: Bool = false,
  // How long the line was before each stroke.
  stroke_starts: List<Size> = [],
  is_in_stroke: Bool = false,
}
  // It starts at the drop or the culvert, has no gaps, and is finished at its first chance.
  claim @line.size >= 1 and identical(@line[0], @puzzle.start())
  claim has_no_gaps(@line)
  claim every at in 0..@line.size - 1 { not finishes_at(@puzzle, @line, at) }
  claim @is_finished == finishes_at(@puzzle, @line, @line.size - 1)
  // Each stroke drew something, and she can draw on from wherever one began or ended.
  claim every start in @stroke_starts { 1 <= start < @line.size and is_in_range(@line[start - 1]) }
  claim every later in 0..@stroke_starts.size {
    every earlier in 0..later { @stroke_starts[earlier] < @stroke_starts[later] }
  }
  claim @is_finished or is_in_range(@line[@line.size - 1])

// A drop's path ends in a stream. An outline crosses streams, and ends where it closes.
spec fn finishes_at(puzzle: Puzzle, line: [Point], at: Int) -> Bool {
  require 0 <= at < line.size

  match puzzle {
    :drop(question) => question.land.stream_at(line[at]) is not none
    :culvert(culvert) => closes_at(culvert.place(), line, at)
  }
}

fn is_finished_at(puzzle: Puzzle, line: [Point], at: Int) -> Bool {
  require 0 <= at < line.size
  claim result == finishes_at(puzzle, line, at)

  match puzzle {
    :drop(question) => question.land.stream_at(line[at]) is not none
    :culvert(culvert) => is_closed_at(culvert.place(), line, at)
  }
}

pub fn Sketch.new(puzzle: Puzzle) -> Sketch {
  claim identical(result.puzzle, puzzle) and result.is_blank()

  Sketch { puzzle, line: [puzzle.start()] }
}

pub fn Sketch.tip(self) -> Point { @line[@line.size - 1] }
pub fn Sketch.is_blank(self) -> Bool { @line.size == 1 }

// The stream that would stop the line at a place. No stream stops an outline.
pub fn Sketch.stream_at(self, place: Point) -> Stream? {
  if @puzzle is :drop(question) { question.land.stream_at(place) } else { none }
}

// The stream that a drop's line has come to.
pub fn Sketch.reached(self) -> Stream? { @stream_at(@tip()) }

// Whether a stream would stop the line anywhere on its way from one place to another.
pub fn Sketch.meets_stream(self, from: Point, to: Point) -> Bool {
  steps_between(from, to, point_spacing).any(step => @stream_at(step) is not none)
}

// The line as she sees it. A closed outline runs on straight to its culvert.
pub fn Sketch.shown(self) -> List<Point> {
  is_closed = @is_finished and @puzzle is :culvert(_)
  if is_closed { @line + steps_between(@tip(), @line[0], point_spacing) } else { @line }
}

pub fn Sketch.draw_to(edit self, target: Point) {
  spec was = old self
  spec goal = was.puzzle.land().ground.nearest_inside(target)

  // What she has drawn stays, and the line follows the pen until it's finished.
  claim identical(@puzzle, was.puzzle)
  claim @line.size >= was.line.size and identical(@line[..was.line.size], was.line[..])
  claim if not @is_finished and target.is_finite() and goal.distance(was.tip()) >= 5.0 {
    identical(@tip(), goal)
  }

  if @is_finished or not target.is_finite() { return }
  end = @puzzle.land().ground.nearest_inside(target)
  if end.distance(@tip()) < point_spacing { return }
  steps = steps_between(@tip(), end, point_spacing)
  if not @is_in_stroke { @stroke_starts.push(@line.size) }
  @is_in_stroke = true
  for step in steps {
    @line.push(step)
    @is_finished = is_finished_at(@puzzle, @line, @line.size - 1)
    if @is_finished { break }
  }
}

pub fn Sketch.lift(edit self) { @is_in_stroke = false }

// Takes back the latest stroke.
pub fn Sketch.undo(edit self) {
  @line.truncate(@stroke_starts.pop() else return)
  @is_finished = false
  @is_in_stroke = false
}
