import ./samples { roof }

test "a stream covers its own valley floor, and nothing else" {
  land = roof()
  expect land.stream_at(Point(108, 600)) == :alder
  expect land.stream_at(Point(892, 600)) == :birch
  expect land.stream_at(Point(130, 600)) is none
}

test "a drop runs down its own side of the divide, and stops at the bank" {
  run = roof().run_from(Point(600, 300)) else panic("it reaches a stream")
  expect run.stream == :birch
  expect run.path[run.path.size - 1].distance(Point(886, 443)) < 5.0
  expect roof().run_from(Point(490, 300))?.stream == :alder
}

test "a drop that leaves the map first reaches no stream" {
  expect roof().run_from(Point(600, 950)) is none
}

test "a place is in a stream exactly if its nearest post is within 14 m of the water" {
  valley = Ground(31, 21, point => 0.5 * (point.y - point.x / 2.0).hypot(8.0) - 0.2 * point.x)
  land = Land(valley, [Point(40, 150)])
  for row in 0..21 {
    for column in 0..31 {
      post = Point(F64(column * 10), F64(row * 10))
      is_wet = land.courses[0].path.any(water => water.distance(post) <= 14.0)
      for offset in [Point(-4.9, -4.9), Point(0, 0), Point(4.9, 4.9)] {
        expect (land.stream_at(post + offset) == :alder) == is_wet
      }
    }
  }
}
