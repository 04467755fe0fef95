import ./progress { Progress }
import ./round { deal }
import ./runoff { path_from }
import ./samples { question_of, roof, sample_round }

test "each side of a divide feeds one stream, and no drop is lost" {
  groups = trickles_by_stream(roof())
  expect groups.size == 3 and groups.sum(group => group.trickles.size) == 21 * 21
  for group in groups {
    for trickle in group.trickles {
      (start, end) = (trickle[0], trickle[trickle.size - 1])
      match group.stream {
        some(:alder) => { expect start.x < 500.0 and end.x.is_near(100.0, 15.0) }
        some(_) => { expect start.x > 500.0 and end.x.is_near(900.0, 15.0) }
        none => { expect end.y >= 1000.0 }
      }
    }
  }
}

// Where the gray trickles end without having left the map.
fn stalls_on(land: Land) -> List<Point> {
  lost = trickles_by_stream(land).filter(group => group.stream is none)
  ends = lost.flat_map(group => group.trickles.map(trickle => trickle[trickle.size - 1]))
  ends.filter(end => land.ground.depth_inside(end) > 0.0)
}

test "rain that meets a dimple in a valley's floor isn't shown as running off the map" {
  expect stalls_on(question_of(deal(Progress { seed: 49, answered: 2, focus: :valley })).land) == []
}

test "on any map, gray rain leaves the map, and other rain ends in its own stream" {
  set_time_limit(3m)
  land = question_of(sample_round(each(0..96))).land
  expect stalls_on(land) == []
  for group in trickles_by_stream(land) {
    expect group.trickles.all(trickle => land.stream_at(trickle[trickle.size - 1]) == group.stream)
  }
}

// The model path, started again from the outlet of each dimple that it stops in.
fn end_of_paths(land: Land, drop: Point) -> Point {
  path = land.run_from(drop)?.path else path_from(land.ground, drop)
  end = path[path.size - 1]
  if land.stream_at(end) is not none or land.ground.depth_inside(end) <= 0.0 { return end }
  end_of_paths(land, outlet_of(land.ground, end) else return end)
}

test "a trickle ends where the model path does, once that has spilled out of its dimples" {
  set_time_limit(2m)
  land = question_of(deal(Progress { seed: each(3, 49), answered: 2, focus: :valley })).land
  for drop in drops_over(land.ground.corner()) {
    expect trickle_from(land, drop).1.last() == end_of_paths(land, drop)
  }
}
