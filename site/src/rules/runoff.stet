// The model path: where water runs from a given point.
import math { tau }
import ./geometry { Point, heading }
import ./ground { Ground }

pub const step_length = 5.0

// This is several times the width of a map, so only a hollow or an edge ends a real path.
const most_steps = 1200

// Water looks this many steps away for a way out of a dimple.
const widest_dimple = 12

const compass: List<Point> = List.filled_by(32, i => heading(tau * F64(i) / 32.0))

// Each point of the line is lower than the one before it.
pub spec fn descends(ground: Ground, line: [Point]) -> Bool {
  every i in 1..line.size { ground.height_at(line[i]) < ground.height_at(line[i - 1]) }
}

// Follows the water until it leaves the map or has nowhere lower to go.
pub fn path_from(ground: Ground, start: Point) -> List<Point> {
  claim result.size >= 1 and identical(result[0], start)
  claim descends(ground, result)

  var path: List<Point> = [start]
  for _ in 0..most_steps {
    here = path[path.size - 1]
    if ground.depth_inside(here) <= 0.0 { break }
    path.push(step_down(ground, here) else break)
  }

  path
}

pub fn step_down(ground: Ground, here: Point) -> Point? {
  claim if result is some(next) { ground.height_at(next) < ground.height_at(here) }

  height = ground.height_at(here)
  fall = ground.fall_at(here)

  // Blending in the fall one step further on keeps the path from zigzagging along a valley floor.
  ahead = here + (fall + ground.fall_at(here + fall.unit() * step_length)).unit() * step_length
  if ground.height_at(ahead) < height { return ahead }

  // In a narrow valley, that step can still overshoot onto the far bank.
  lowest = lowest_around(ground, here, step_length)
  if ground.height_at(lowest) < height { lowest } else { none }
}

// Between the posts there are dimples, too shallow for any contour to show, in which a path stops.
// This is the nearest lower ground, where the water would spill out. A wide hollow has none.
pub fn outlet_of(ground: Ground, dimple: Point) -> Point? {
  claim if result is some(outlet) { ground.height_at(outlet) < ground.height_at(dimple) }

  for steps in 1..=widest_dimple {
    lowest = lowest_around(ground, dimple, F64(steps) * step_length)
    if ground.height_at(lowest) < ground.height_at(dimple) { return lowest }
  }

  none
}

fn lowest_around(ground: Ground, here: Point, radius: F64) -> Point {
  ring = compass.map(direction => here + direction * radius)
  ring.min_by(point => ground.height_at(point)) else here
}
