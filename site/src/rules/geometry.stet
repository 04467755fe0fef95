// Points and lines on the map. All distances are in meters, with x to the east and y to the south.

part proofs/geometry

pub data Point { x: F64, y: F64 }
pub Point is vector

pub fn Point.new(x: F64, y: F64) -> Point { Point { x, y } }

// Proofs about rounding need a range. This one is 10 km each way, which holds the largest Ground.
pub spec fn is_in_range(point: Point) -> Bool { point.x.abs() <= 1e4 and point.y.abs() <= 1e4 }

// The direction that is `angle` radians clockwise from east.
pub fn heading(angle: F64) -> Point { Point(angle.cos(), angle.sin()) }

pub fn Point.dot(self, other: Point) -> F64 { @x * other.x + @y * other.y }
pub fn Point.length(self) -> F64 { @dot(self).sqrt() }
pub fn Point.is_finite(self) -> Bool { @x.is_finite() and @y.is_finite() }
pub fn Point.angle(self) -> F64 { @y.atan2(@x) }
pub fn Point.toward(self, other: Point, share: F64) -> Point { self + (other - self) * share }

pub fn Point.distance(self, other: Point) -> F64 {
  spec east = @x - other.x
  spec south = @y - other.y
  claim identical(result, (east * east + south * south).sqrt())

  (self - other).length()
}

// A quarter turn clockwise.
pub fn Point.across(self) -> Point { Point(-@y, @x) }

// The same direction with a length of 1. Zero has no direction, and stays zero.
pub fn Point.unit(self) -> Point {
  length = @length()
  if length == 0.0 { self } else { self / length }
}

// How far along the segment its nearest point is, from 0 to 1.
pub fn Point.share_along(self, from: Point, to: Point) -> F64 {
  span = to - from
  squared = span.dot(span)
  if squared == 0.0 { 0.0 } else { ((self - from).dot(span) / squared).clamp(0.0, 1.0) }
}

// The distance to the nearest of the points, which is infinite if there are none.
pub fn Point.distance_to_any(self, points: [Point]) -> F64 {
  var nearest = F64.infinity()
  for point in points { nearest = min(nearest, @distance(point)) }
  nearest
}

// How far along the line its point at this position is.
pub spec fn traveled_to(line: [Point], at: Int) -> F64 {
  require at < line.size

  if at <= 0 { 0.0 } else { traveled_to(line, at - 1) + line[at].distance(line[at - 1]) }
}

// How far along the line each of its points is.
pub fn distances_along(line: [Point]) -> List<F64> {
  claim result.size == line.size
  claim every at, traveled in result { identical(traveled, traveled_to(line, at)) }

  var distances = List<F64>(), total = 0.0
  for i, point in line {
    if i > 0 { total += point.distance(line[i - 1]) }
    distances.push(total)
  }

  distances
}

pub fn length_of(line: [Point]) -> F64 { distances_along(line).last() else 0.0 }

// A line's points are at most this far apart, so that it can't jump a ridge or a stream.
pub const point_spacing = 5.0

// Each point is within 5 m of the one before, with a millimeter allowed for rounding.
pub spec fn has_no_gaps(line: [Point]) -> Bool {
  every at in 1..line.size { line[at].distance(line[at - 1]) <= 5.001 }
}

// Even steps of at most `longest`, which leave out `from` and end exactly at `to`.
pub fn steps_between(from: Point, to: Point, longest: F64) -> List<Point> {
  claim result.size >= 1 and identical(result[result.size - 1], to)
  claim if longest == 5.0 and is_in_range(from) and is_in_range(to) { has_no_gaps([from] + result) }

  count = (from.distance(to) / longest).ceil().to_int_clamped(1, 10_000)
  steps = List.filled_by(count, i => after_steps(from, to, i + 1, count))
  prove if longest == 5.0 and is_in_range(from) and is_in_range(to) {
    every i in 0..count {
      after_steps(from, to, i + 1, count).distance(after_steps(from, to, i, count)) <= 5.001
    }
  } by {
    all_steps_are_short(from, to, count)
  }

  steps
}

// The ends are given as they are, since working them out would round them.
fn after_steps(from: Point, to: Point, taken: Int, count: Int) -> Point {
  if taken == 0 {
    from
  } else if taken == count {
    to
  } else {
    from.toward(to, F64(taken) / F64(count))
  }
}
