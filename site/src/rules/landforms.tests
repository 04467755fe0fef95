import ./samples { pass, roof }

const south = Point(0, 1)
const east = Point(1, 0)

test "a ridge or a valley is followed by going along it, and not by crossing it" {
  ground = roof().ground
  expect followed(ground, Point(500, 400), south) == :ridge
  expect followed(ground, Point(540, 400), -south) == :ridge
  expect followed(ground, Point(500, 400), east) == :hill
  expect followed(ground, Point(110, 400), south) == :valley
  expect followed(ground, Point(110, 400), east) == :hill
  expect followed(ground, Point(700, 400), south) == :hill
}

test "the dip in a divide is one saddle, which spills to each side" {
  [saddle] = saddles_of(pass().ground) else panic("there is one saddle")
  expect saddle.place.distance(Point(500, 500)) <= 10.0
  expect saddle.side_of(Point(560, 300)).is_near(60.0, 1.0)
  expect saddle.side_of(Point(470, 700)).is_near(-30.0, 1.0)
}

test "a ridge that only falls has no saddle and no summit" {
  expect saddles_of(roof().ground).is_empty() and summits_of(roof().ground).is_empty()
}

test "two hills have two summits, with a saddle between them" {
  tops = [Point(150, 150), Point(350, 350)]
  hills = Ground(51, 51, point => 100.0 - point.distance_to_any(tops) / 4.0)
  expect summits_of(hills) == tops
  [saddle] = saddles_of(hills) else panic("there is one saddle")
  expect saddle.place.distance(Point(250, 250)) <= 15.0
  expect saddle.spill.dot(Point(1, 1)).abs() < 0.01
}

expect has_hollow(Ground(9, 9, point => point.distance(Point(40, 40))))
expect not has_hollow(roof().ground)

test "a line crosses a saddle's dashes either way, and may come back, but not round their ends" {
  saddle = Saddle { place: Point(500, 500), spill: Point(1, 0) }
  expect saddle.dashes() == [Point(500, 430), Point(500, 570)]
  expect saddle.is_crossed_by([Point(502, 570), Point(498, 570)])
  expect saddle.is_crossed_by([Point(495, 440), Point(500, 440), Point(505, 440), Point(495, 400)])
  expect not saddle.is_crossed_by([Point(502, 569), Point(498, 573)])
  expect not saddle.is_crossed_by([Point(505, 500), Point(501, 500)])
}
