import ./samples { roof }

test "a stream covers its own valley floor, and nothing else" {
  land = roof()
  expect land.stream_at(Point(108, 600)) == :alder
  expect land.stream_at(Point(892, 600)) == :birch
  expect land.stream_at(Point(130, 600)) is none
}

test "a drop runs down its own side of the divide, and stops at the bank" {
  run = roof().run_from(Point(600, 300)) else panic("it reaches a stream")
  expect run.stream == :birch
  expect run.path[run.path.size - 1].distance(Point(886, 443)) < 5.0
  expect roof().run_from(Point(490, 300))?.stream == :alder
}

test "a drop that leaves the map first reaches no stream" {
  expect roof().run_from(Point(600, 950)) is none
}
