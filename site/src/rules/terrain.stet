// Invents a land to a recipe.
import math { tau }
import random { Rng }
import ./chance { between }
import ./geometry { Point, heading }
import ./ground { Ground, post_position }
import ./land { Course, Land }
import ./landforms { has_hollow }
import ./mounds { Mounds }
import ./valleys { Valleys }

const columns = 161
const rows = 121
pub const map_size = post_position(columns - 1, rows - 1)

// How many of each landform to build. Others arise between these by themselves.
pub data Recipe { hills: Int, valleys: Int, ridges: Int, saddles: Int }

// Returns none if the land came out unfit to teach from, so the caller should try again. Haste
// saves most of the tries' time, but leads to other lands from the same seed.
pub fn invent(edit rng: Rng, recipe: Recipe, is_hasty: Bool = false) -> Land? {
  stream_count = 3 + rng.below(2)
  var valleys = Valleys(edit rng, map_size, stream_count)
  if is_hasty and not valleys.springs().all(is_promising) { return none }
  for _ in 0..recipe.valleys { valleys.add_branch(edit rng) }

  var mounds = Mounds(valleys, survey(point => valleys.height_at(point)))
  for _ in 0..recipe.saddles { mounds.add_saddle(edit rng) }
  for _ in 0..recipe.ridges { mounds.add_ridge(edit rng) }
  for _ in 0..recipe.hills { mounds.add_hill(edit rng) }

  waves = List.filled_by(10, _ => Wave(edit rng))
  datum = between(edit rng, 110, 600)
  ground = survey(point => datum + mounds.height_at(bent(point, waves)))
  if has_hollow(ground) { return none }

  // The waves moved the valleys, so the springs have to move with them.
  land = Land(ground, valleys.springs().map(spring => spring * 2.0 - bent(spring, waves)))
  if land.courses.all(course => is_sound(land, course)) { land } else { none }
}

// A spring that's planned nearer to an edge than this seldom comes out sound.
fn is_promising(spring: Point) -> Bool {
  240.0 < spring.x < map_size.x - 240.0 and 240.0 < spring.y < map_size.y - 240.0
}

// Smoothing would blur any finer detail, so it's enough to measure at every other post.
fn survey(height: fn(Point) -> F64) -> Ground {
  half_scale = Ground(columns / 2 + 1, rows / 2 + 1, point => height(point * 2.0))
  Ground(columns, rows, point => half_scale.height_at(point / 2.0)).smoothed()
}

// A stream has to rise well inside the map, and to leave it without meeting another.
fn is_sound(land: Land, course: Course) -> Bool {
  mouth = course.path.last() else return false
  others = land.courses.filter(other => other.stream != course.stream).flat_map(other => other.path)
  land.ground.depth_inside(course.path[0]) > 220.0
    and land.ground.depth_inside(mouth) <= 0.0
    and course.path.all(point => point.distance_to_any(others) > 250.0)
}

// Waves push the map from side to side, so that nothing on it is a straight line or a circle.
data Wave { frequency: Point, phase: F64, push: Point }

fn Wave.new(edit rng: Rng) -> Wave {
  direction = heading(between(edit rng, 0, tau))
  length = between(edit rng, 150, 600)
  phase = between(edit rng, 0, tau)
  Wave { frequency: direction * tau / length, phase, push: direction.across() * length * 0.024 }
}

fn bent(point: Point, waves: [Wave]) -> Point {
  var moved = point
  for wave in waves {
    moved += wave.push * (point.dot(wave.frequency) + wave.phase).sin()
  }

  moved
}
