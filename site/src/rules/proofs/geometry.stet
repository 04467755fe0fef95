// The lemmas which show that rounding can't leave a gap in a line.
part of geometry

// A line can be carried on by the steps from its last point.
pub proof fn joins_without_a_gap(line: [Point], steps: [Point]) {
  require line.size >= 1
  require has_no_gaps(line) and has_no_gaps([line[line.size - 1]] + steps)
  claim has_no_gaps(line + steps)
}

proof fn all_steps_are_short(from: Point, to: Point, count: Int) {
  require is_in_range(from) and is_in_range(to)
  require count == (from.distance(to) / 5.0).ceil().to_int_clamped(1, 10_000)
  claim every i in 0..count {
    after_steps(from, to, i + 1, count).distance(after_steps(from, to, i, count)) <= 5.001
  }

  prove every i in 0..count {
    after_steps(from, to, i + 1, count).distance(after_steps(from, to, i, count)) <= 5.001
  } by {
    step_is_short(from, to, i, count)
  }
}

proof fn step_is_short(from: Point, to: Point, taken: Int, count: Int) {
  require is_in_range(from) and is_in_range(to) and 0 <= taken < count <= 10_000
  require from.distance(to) / F64(count) <= 5.000_001
  claim after_steps(from, to, taken + 1, count).distance(after_steps(from, to, taken, count))
    <= 5.001

  (here, next) = (after_steps(from, to, taken, count), after_steps(from, to, taken + 1, count))
  step_is_even(from.x, to.x, here.x, next.x, taken, count)
  step_is_even(from.y, to.y, here.y, next.y, taken, count)
  length_divides(from.x - to.x, from.y - to.y, F64(count))
  rounding_adds_little(
    next.x - here.x,
    next.y - here.y,
    (from.x - to.x) / F64(count),
    (from.y - to.y) / F64(count),
  )
}

spec fn coordinate_after(from: F64, to: F64, taken: Int, count: Int) -> F64 {
  require 0 <= taken <= count <= 10_000

  if taken == 0 {
    from
  } else if taken == count {
    to
  } else {
    from + (to - from) * (F64(taken) / F64(count))
  }
}

proof fn step_is_even(from: F64, to: F64, here: F64, next: F64, taken: Int, count: Int) {
  require from.abs() <= 1e4 and to.abs() <= 1e4 and 0 <= taken < count <= 10_000
  require identical(here, coordinate_after(from, to, taken, count))
  require identical(next, coordinate_after(from, to, taken + 1, count))
  claim (next - here + (from - to) / F64(count)).abs() <= 1e-6
}

proof fn length_divides(east: F64, south: F64, count: F64) {
  require east.abs() <= 3e4 and south.abs() <= 3e4 and 1.0 <= count <= 10_000.0
  require (east * east + south * south).sqrt() / count <= 5.000_001
  claim (east / count) * (east / count) + (south / count) * (south / count) <= 25.001
}

proof fn rounding_adds_little(east: F64, south: F64, west: F64, north: F64) {
  require west.abs() <= 4e4 and north.abs() <= 4e4 and west * west + north * north <= 25.001
  require (east + west).abs() <= 1e-6 and (south + north).abs() <= 1e-6
  claim (east * east + south * south).sqrt() <= 5.001
}
