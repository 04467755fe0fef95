import ./samples { line_through, roof }

// These lie on the roof's east side, where there's no summit, saddle or valley.
const culvert = Point(700, 700)
const corners: List<Point> = [Point(850, 700), Point(850, 300), Point(550, 300), Point(550, 700)]

fn round_by(points: [Point]) -> List<Point> { line_through([culvert] + points + [culvert]) }

fn blame_of(points: [Point]) -> (OutlineFault, Point)? {
  line = round_by(points)
  outline_wrong_turn(roof(), round_by(corners), line).map(turn => (turn.fault, line[turn.at]))
}

test "an outline may be exactly 50 m from the divide, on either side, and climbing is no fault" {
  north = each(250.0, 350.0)
  points = [corners[0], corners[1], Point(700, north), corners[2], corners[3]]
  expect blame_of(points) is none and blame_of(points.reversed()) is none
}

test "the first point over 50 m from the divide is blamed, though a later one is further off" {
  (outward, inward) = (Point(850, 200), Point(700, 700))
  expect blame_of([corners[0], outward, Point(100, 100)])
    == (OutlineFault.takes_in, Point(850, 245))
  expect blame_of([corners[3], inward, Point(700, 100)])
    == (OutlineFault.leaves_out, Point(700, 645))
}

test "an outline that goes all the way along the divide and back again stops short" {
  expect blame_of(corners + corners.reversed()[1..]) == (OutlineFault.stops_short, culvert)
  expect blame_of(corners + corners) is none
}

test "cutting off a lobe stops short if any of it is over 50 m inside, even between the posts" {
  half_width = each(49.0, 52.0)
  (west, east) = (706.0 - half_width, 706.0 + half_width)
  neck = [Point(720, 300), Point(720, 280), Point(690, 280), Point(690, 300)]
  lobe = [Point(east, 280), Point(east, 100), Point(west, 100), Point(west, 280)]
  divide = round_by(corners[..2] + neck[..2] + lobe + neck[2..] + corners[2..])
  fault = outline_wrong_turn(roof(), divide, round_by(corners))?.fault
  expect fault == if half_width > 50.0 { some(OutlineFault.stops_short) } else { none }
}

fn closes_after(distances: [F64]) -> Bool {
  is_closed_at(culvert, distances.map(east => culvert + Point(east, 0)), distances.size - 1)
}

test closes_after {
  [0, 100.1, 50]   => true
  [0, 100.1, 50.1] => false
  [0, 100, 0]      => false
}

test blame {
  100, 100, :valley     => :saddle
  60, 59, :valley       => :hill
  100.1, 100, :ridge    => :hill
  100.1, 100.1, :valley => :valley
  100.1, 100.1, :ridge  => :ridge
  100.1, 100.1, :hill   => :ridge
}
