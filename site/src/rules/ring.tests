const square: List<Point> = [Point(105, 105), Point(305, 105), Point(305, 305), Point(105, 305)]

fn hectares(ring: [Point]) -> F64 { hectares_in(Ground(50, 50, _ => 0.0), ring) }

test "a ring encloses the same ground either way round, and however often it goes round" {
  ring = each(square, square.reversed(), square + square)
  expect encloses(ring, Point(106, 304)) and hectares(ring) == 4.0
  for outside in [Point(104, 200), Point(306, 200), Point(200, 104), Point(200, 306)] {
    expect not encloses(ring, outside)
  }
}

test "both loops of a figure of eight are enclosed" {
  eight = [square[0], square[2], square[1], square[3]]
  expect encloses(eight, Point(120, 205)) and encloses(eight, Point(290, 205))
  expect not encloses(eight, Point(205, 120)) and hectares(eight).is_near(2.0, 0.001)
}

test "a line that comes back the way that it went encloses nothing" {
  ring = each(List<Point>(), [square[0], square[2]], square + square.reversed())
  expect not encloses(ring, Point(200, 150)) and hectares(ring).is_near(0.0, 0.001)
}
