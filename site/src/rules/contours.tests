test "a cone's contours are circles, one for every ten meters" {
  top = Point(200, 200)
  contours = contours_of(Ground(41, 41, point => max(25.0, 63.0 - point.distance(top) / 4.0)))
  expect contours.map(contour => contour.level) == [30, 40, 50, 60]
  expect contours.map(contour => contour.is_index()) == [false, false, true, false]
  expect contours.all(contour => contour.rings.size == 1)
  expect contours[1].rings[0].all(point => point.distance(top).is_near(92.0, 0.5))
}

test "two hills share their low contours, and each has its own high ones" {
  tops = [Point(150, 150), Point(290, 150)]
  hills = Ground(45, 31, point => max(5.0, 33.0 - point.distance_to_any(tops) / 4.0))
  expect contours_of(hills).map(contour => contour.rings.size) == [1, 2, 2]
}

expect contours_of(Ground(4, 4, _ => 20.0)).is_empty()

fn rough_ground(heights: [u8; 16]) -> Ground {
  Ground(4, 4, point => F64(heights[((point.y * 4.0 + point.x) / 10.0).to_int_clamped(0, 15)]))
}

test "a contour is unbroken, and is at its own height inside the map" (heights: [u8; 16]) {
  ground = rough_ground(heights)
  for contour in contours_of(ground) {
    for ring in contour.rings {
      for i, point in ring {
        expect point.distance(ring[(i + 1) % ring.size]) < 14.2
        if ground.depth_inside(point) > 0.0 {
          expect ground.height_at(point).is_near(F64(contour.level), 0.000_001)
        }
      }
    }
  }
}

// A ray from a point inside the rings crosses them an odd number of times.
fn encloses(contour: Contour, point: Point) -> Bool {
  var crossings = 0
  for ring in contour.rings {
    for i, from in ring {
      to = ring[(i + 1) % ring.size]
      if (from.y > point.y) == (to.y > point.y) { continue }
      if from.toward(to, (point.y - from.y) / (to.y - from.y)).x > point.x { crossings += 1 }
    }
  }

  crossings % 2 == 1
}

test "a contour encloses the posts above it, and none below" (heights: [u8; 16]) {
  ground = rough_ground(heights)
  for contour in contours_of(ground) {
    for post in [Point(10, 10), Point(20, 10), Point(10, 20), Point(20, 20)] {
      above = ground.height_at(post) - F64(contour.level)
      if above != 0.0 { expect encloses(contour, post) == (above > 0.0) }
    }
  }
}
