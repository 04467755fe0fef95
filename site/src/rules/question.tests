import ./ground { Ground }
import ./samples { roof }

expect beside(Point(100, 100), -3, 2) == Point(70, 120)

test "a drop on an open slope is asked" {
  expect ask(roof(), Point(600, 300))?.stream == :birch
  expect ask(roof(), Point(400, 300))?.stream == :alder
}

test "a drop is refused within 30 m of the divide, and asked just beyond that" {
  land = roof()
  for x in [471.0, 490.0, 500.0, 510.0, 529.0] { expect ask(land, Point(x, 300)) is none }
  for x in [468.0, 532.0] { expect ask(land, Point(x, 300)) is not none }
}

test "a drop is refused in a stream, or if it runs off the map" {
  expect ask(roof(), Point(100, 300)) is none
  expect ask(roof(), Point(600, 950)) is none
}

test "a drop is refused within 30 m of a spur's crest, though both sides feed the same stream" {
  ground = Ground(101, 61, point => {
    spur = max(0.0, 1.0 - (point.x - 500.0).abs() / 200.0)
    0.02 * point.x + (point.y - 500.0).abs() * (0.2 + 0.1 * spur)
  })

  land = Land(ground, [Point(980, 500)])
  for east in -3..4 {
    for south in -3..4 {
      expect land.run_from(beside(Point(500, 100), east, south))?.stream == :alder
    }
  }

  for x in 471..=529 { expect ask(land, Point(F64(x), 100)) is none }
  for x in [468.0, 532.0, 560.0] { expect ask(land, Point(x, 100)) is not none }
}

test "rain may part from the path by exactly 140 m, but by no more, even if it comes back" {
  path = [Point(0, 0), Point(0, 200), Point(0, 400)]
  expect takes_same_way([Point(30, 0), Point(140, 200), Point(0, 540)], path)
  expect not takes_same_way([Point(30, 0), Point(140.001, 200), Point(0, 400)], path)
  expect not takes_same_way([Point(30, 0), Point(30, 200), Point(0, 540.001)], path)
}

test "rain may stray by exactly a line's leeway, which is measured from the drop, but by no more" {
  // These are 120 m, 210 m and 400 m from the drop.
  (point, leeway) = each((Point(96, 72), 55.0), (Point(168, 126), 70.0), (Point(320, 240), 70.0))
  (drop, rain) = (Point(0, 0), [Point(14, 0), point])
  expect keeps_near(rain, drop, [drop, point - Point(0, leeway)], 1.0)
  expect not keeps_near(rain, drop, [drop, point - Point(0, leeway + 0.001)], 1.0)
  expect keeps_near(rain, drop, [drop, point - Point(0, 0.7 * leeway - 0.001)], 0.7)
  expect not keeps_near(rain, drop, [drop, point - Point(0, 0.7 * leeway + 0.001)], 0.7)
}
