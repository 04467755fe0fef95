// The heights of the land. Contours, shading, streams and runoff are all read from one Ground.
import ./geometry { Point, is_in_range }

// The distance between neighboring survey posts.
pub const post_spacing = 10.0

pub type PostCount = Int where 2 <= it <= 1000

// A grid of posts, each with a height in meters, row by row from the northwest corner.
pub type Ground {
  pub readonly columns: PostCount,
  pub readonly rows: PostCount,
  heights: List<F64>,
}

pub fn post_position(column: Int, row: Int) -> Point { Point(F64(column), F64(row)) * post_spacing }

pub fn Ground.new(columns: PostCount, rows: PostCount, height: fn(Point) -> F64) -> Ground {
  heights = List.filled_by(columns * rows, i => height(post_position(i % columns, i / columns)))
  Ground { columns, rows, heights }
}

// The same posts, with a new height for each column and row.
pub fn Ground.with_heights(self, height: fn(Int, Int) -> F64) -> Ground {
  heights = List.filled_by(@columns * @rows, i => height(i % @columns, i / @columns))
  Ground { columns: @columns, rows: @rows, heights }
}

pub fn Ground.post(self, column: Int, row: Int) -> F64 { @heights[row * @columns + column] }
pub fn Ground.lowest(self) -> F64 { @heights.min() else panic("a ground has posts") }
pub fn Ground.highest(self) -> F64 { @heights.max() else panic("a ground has posts") }

// The southeast corner, which is also the size of the ground.
pub fn Ground.corner(self) -> Point { post_position(@columns - 1, @rows - 1) }

// The distance to the nearest edge, which is negative for a point outside.
pub fn Ground.depth_inside(self, point: Point) -> F64 {
  claim if result >= 0.0 { is_in_range(point) }

  corner = @corner()
  min(min(point.x, corner.x - point.x), min(point.y, corner.y - point.y))
}

pub fn Ground.nearest_inside(self, point: Point) -> Point {
  claim if point.is_finite() { is_in_range(result) }

  corner = @corner()
  Point(point.x.clamp(0.0, corner.x), point.y.clamp(0.0, corner.y))
}

// Blends the four posts around the point. Beyond an edge, the ground keeps that edge's height.
pub fn Ground.height_at(self, point: Point) -> F64 { @height_of(point.x, point.y) }

// A catchment takes millions of these, so it makes no Point for the page to collect.
fn Ground.height_of(self, x: F64, y: F64) -> F64 {
  across = x.clamp(0.0, F64(@columns - 1) * post_spacing) / post_spacing
  down = y.clamp(0.0, F64(@rows - 1) * post_spacing) / post_spacing
  column = across.floor().to_int_clamped(0, @columns - 2)
  row = down.floor().to_int_clamped(0, @rows - 2)
  (at, eastward) = (row * @columns + column, across - F64(column))
  north = blend(@heights[at], @heights[at + 1], eastward)
  south = blend(@heights[at + @columns], @heights[at + @columns + 1], eastward)
  blend(north, south, down - F64(row))
}

pub fn blend(from: F64, to: F64, share: F64) -> F64 { from + (to - from) * share }

// Points straight downhill, and its length is the meters lost for each meter traveled.
pub fn Ground.fall_at(self, point: Point) -> Point {
  (x, y, half) = (point.x, point.y, post_spacing / 2.0)
  eastward = @height_of(x - half, y) - @height_of(x + half, y)
  southward = @height_of(x, y - half) - @height_of(x, y + half)
  Point { x: eastward / post_spacing, y: southward / post_spacing }
}

// Averages each post with those near it, which rounds off sharp crests and valley floors.
pub fn Ground.smoothed(self) -> Ground { @smoothed_along(1, 0).smoothed_along(0, 1) }

fn Ground.smoothed_along(self, east: Int, south: Int) -> Ground {
  heights = List.filled_by(@heights.size, i => {
    var total = 0.0
    for step in -3..4 {
      column = (i % @columns + step * east).clamp(0, @columns - 1)
      row = (i / @columns + step * south).clamp(0, @rows - 1)
      total += @post(column, row) * F64(4 - step.abs()) / 16.0
    }

    total
  })

  Ground { columns: @columns, rows: @rows, heights }
}
