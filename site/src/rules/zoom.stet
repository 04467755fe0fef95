// A close-up of part of the map, which is known by the point at its middle.
import ./geometry { Point }
import ./terrain { map_size }

pub const magnification = 2.0

const half_window = map_size / magnification / 2.0

// The close-up that's nearest to being centered on the point, without going off the map.
pub fn centered_on(point: Point) -> Point {
  far = map_size - half_window
  Point(point.x.clamp(half_window.x, far.x), point.y.clamp(half_window.y, far.y))
}

pub fn shows(middle: Point, point: Point) -> Bool {
  (point.x - middle.x).abs() <= half_window.x and (point.y - middle.y).abs() <= half_window.y
}

// The close-up stays still until its subject nears its edge.
pub fn following(middle: Point, subject: Point) -> Point {
  offset = subject - middle
  has_room = offset.x.abs() < 0.7 * half_window.x and offset.y.abs() < 0.7 * half_window.y
  if has_room { middle } else { centered_on(subject) }
}

// How far to slide the magnified map, as percentages of its usual size.
pub fn slide_percent(middle: Point) -> Point {
  Point(0.5 - middle.x / map_size.x, 0.5 - middle.y / map_size.y) * magnification * 100.0
}

expect centered_on(Point(100, 700)) == Point(400, 700)
expect following(Point(800, 600), Point(1000, 700)) == Point(800, 600)
expect following(Point(800, 600), Point(1000, 850)) == Point(1000, 850)
expect shows(Point(800, 600), Point(1200, 300)) and not shows(Point(800, 600), Point(800, 901))
expect slide_percent(Point(400, 900)) == Point(50, -50)
