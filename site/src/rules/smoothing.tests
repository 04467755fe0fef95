import ./progress { Progress }
import ./round { deal }
import ./samples { culvert_of, line_through }

// How many degrees the line turns at each of its points but the ends.
fn turns(line: [Point]) -> List<F64> {
  List.filled_by(line.size - 2, at => {
    turn = (line[at + 2] - line[at + 1]).angle() - (line[at + 1] - line[at]).angle()
    ((turn.to_degrees() + 180.0).floor_mod(360.0) - 180.0).abs()
  })
}

test "a staircase becomes a slope" {
  tread = each(10.0, 20.0, 40.0)
  stairs = line_through(List.filled_by(41, i => Point(F64((i + 1) / 2) * tread, F64(i / 2) * 10.0)))
  expect turns(stairs).max() == 90.0

  // It has to bend to meet its ends, which stay on the corners of their steps.
  expect turns(smoothed(stairs)[5..stairs.size - 5]).all(turn => turn < 3.0)
}

test "the tip of a narrow spur is kept to within 10 m" {
  spur = line_through([Point(0, 0), Point(200, 5), Point(0, 10)])
  expect 0.0 < Point(200, 5).distance_to_any(smoothed(spur)) <= 10.0
}

test "a dealt divide loses its steps, but keeps its place and its culvert" {
  set_time_limit(2m)
  seed = each(0..6)
  divide = culvert_of(deal(Progress { seed: u32(seed), answered: 4 })).divide
  smooth = smoothed(divide)
  expect smooth[0] == divide[0] and smooth.last() == divide.last()
  for at, point in divide { expect point.distance(smooth[at]) <= 10.0 }
  expect turns(smooth).sum() < turns(divide).sum() / 4.0
}
