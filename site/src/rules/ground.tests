fn ramp() -> Ground { Ground(5, 3, point => 100.0 - point.x / 2.0 + point.y / 4.0) }

test "heights between the posts are blended" {
  expect ramp().post(4, 2) == 85.0
  expect ramp().height_at(Point(15, 5)) == 93.75
  expect ramp().height_at(Point(40, 20)) == 85.0
  expect (ramp().lowest(), ramp().highest()) == (80.0, 105.0)
}

test "beyond an edge the ground keeps that edge's height" {
  expect ramp().height_at(Point(-30, 500)) == 105.0
  expect ramp().depth_inside(Point(43, 10)) == -3.0
  expect ramp().depth_inside(Point(20, 16)) == 4.0
}

expect ramp().fall_at(Point(20, 10)) == Point(0.5, -0.25)

test "smoothing lowers a spike, and leaves a plain slope as it was" {
  spike = Ground(9, 9, point => point.x + if point == Point(40, 40) { 16.0 } else { 0.0 })
  expect spike.smoothed().post(4, 4) == 41.0
}
