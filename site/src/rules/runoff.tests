test "on a plain slope, water runs straight down and off the map" {
  slope = Ground(21, 21, point => 200.0 - 0.3 * point.x - 0.1 * point.y)
  path = path_from(slope, Point(20, 50))
  end = path[path.size - 1]
  expect 200.0 <= end.x <= 205.0 and end.y.is_near(110.0, 3.0)
}

// The floor is rounded, since a knife edge between the posts would be a chain of real hollows.
test "water turns to follow a narrow valley that runs across the grid" {
  valley = Ground(41, 41, point => 0.5 * (point.y - point.x / 2.0).hypot(8.0) - 0.2 * point.x)
  path = path_from(valley, Point(40, 150))
  expect path[path.size - 1].distance(Point(400, 200)) < 10.0
}

test "water stops at the bottom of a hollow" {
  bowl = Ground(21, 21, point => point.distance(Point(100, 100)))
  path = path_from(bowl, Point(30, 60))
  expect path[path.size - 1].distance(Point(100, 100)) < step_length
}

test "a dimple has an outlet just downhill of it, and a hollow has none" {
  dimple = Point(100, 100)
  slope = Ground(21, 21, point => -0.01 * point.x - if point == dimple { 0.17 } else { 0.0 })
  expect path_from(slope, dimple) == [dimple] and outlet_of(slope, dimple) == Point(120, 100)
  expect outlet_of(Ground(21, 21, point => point.distance(dimple)), dimple) is none
}

expect path_from(Ground(5, 5, _ => 7.0), Point(20, 20)) == [Point(20, 20)]
