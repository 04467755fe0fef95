// Tilts the flat map into a model, in which each contour is lifted to its height.
import ./geometry { Point, heading }
import ./ground { blend }
import ./terrain { map_size }

// Heights are stretched by this much, as on most relief models.
pub const exaggeration = 2.0

// The model is seen from this many degrees above the horizon, and shrinks to fit as it turns.
const viewing_angle = 40.0
const model_scale = 0.73

// `raised` goes from 0 for the flat map to 1 for the model, which pivots at the height `middle`.
pub data Camera { turn_degrees: F64, raised: F64, middle: F64 }

pub fn Camera.project(self, point: Point, height: F64) -> Point {
  east = heading((@turn_degrees * @raised).to_radians())
  pitch = blend(90.0, viewing_angle, @raised).to_radians()
  offset = point - map_size / 2.0
  turned = east * offset.x + east.across() * offset.y
  tilted = Point(turned.x, turned.y * pitch.sin() - (height - @middle) * exaggeration * pitch.cos())
  map_size / 2.0 + tilted * blend(1.0, model_scale, @raised)
}

// The same projection for a whole level, as the six numbers of SVG's `matrix`.
pub fn Camera.matrix(self, height: F64) -> List<F64> {
  origin = @project(Point(0, 0), height)
  east = @project(Point(1, 0), height) - origin
  south = @project(Point(0, 1), height) - origin
  [east.x, east.y, south.x, south.y, origin.x, origin.y]
}

test "the model starts as the flat map, and then lifts higher ground further up the screen" {
  flat = Camera { turn_degrees: 90, raised: 0, middle: 200 }
  expect flat.project(Point(300, 500), 350).distance(Point(300, 500)) < 0.001

  // 100 m is stretched to 200, foreshortened by cos 40° and scaled by 0.73.
  model = Camera { ..flat, raised: 1 }
  expect model.project(Point(800, 500), 300).distance(Point(873, 488.2)) < 0.1
  m = model.matrix(300)
  expect Point(m[0] * 800.0 + m[2] * 500.0 + m[4], m[1] * 800.0 + m[3] * 500.0 + m[5])
      .distance(Point(873, 488.2))
    < 0.1
}
