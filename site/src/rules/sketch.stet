// The line that the trainee is drawing.
import ./geometry { Point, steps_between }
import ./land { Land, Stream }

// The points are this close together, so that a quick stroke can't jump a ridge or a stream.
const point_spacing = 5.0

// It starts at the drop, has no gaps, and ends at the first stream that it touches.
pub type Sketch {
  pub readonly line: List<Point>,
  pub readonly reached: Stream? = none,
  // How long the line was before each stroke.
  stroke_starts: List<Size> = [],
  is_in_stroke: Bool = false,
}
  claim @line.size >= 1
  claim every start in @stroke_starts { start >= 1 }

pub fn Sketch.new(drop: Point) -> Sketch { Sketch { line: [drop] } }

pub fn Sketch.tip(self) -> Point { @line[@line.size - 1] }
pub fn Sketch.is_blank(self) -> Bool { @line.size == 1 }

pub fn Sketch.draw_to(edit self, land: Land, target: Point) {
  end = land.ground.nearest_inside(target)
  if @reached is not none or end.distance(@tip()) < point_spacing { return }
  if not @is_in_stroke { @stroke_starts.push(@line.size) }
  @is_in_stroke = true
  for point in steps_between(@tip(), end, point_spacing) {
    @line.push(point)
    @reached = land.stream_at(point)
    if @reached is not none { return }
  }
}

pub fn Sketch.lift(edit self) { @is_in_stroke = false }

// Takes back the latest stroke.
pub fn Sketch.undo(edit self) {
  @line.truncate(@stroke_starts.pop() else return)
  @reached = none
  @is_in_stroke = false
}
