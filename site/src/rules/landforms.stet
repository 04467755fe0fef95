// Recognizes landforms from the heights alone, so a ridge that the generator made by accident
// counts as much as one that it meant.
import json { Json }
import math { tau }
import ./geometry { Point, heading }
import ./ground { Ground, post_position }

pub type Landform = hill | valley | ridge | saddle
pub Landform is Json

// A crest or a valley floor is told by the ground this far to each side, which has to be at least
// `least_bend` meters lower or higher.
const bend_reach = 60.0
const least_bend = 3.0

// Whether the ground falls away on both sides of someone who is facing along `direction`.
fn is_crest(ground: Ground, point: Point, direction: Point) -> Bool {
  side = direction.across() * bend_reach
  higher_side = max(ground.height_at(point + side), ground.height_at(point - side))
  ground.height_at(point) - higher_side >= least_bend
}

fn is_floor(ground: Ground, point: Point, direction: Point) -> Bool {
  side = direction.across() * bend_reach
  lower_side = min(ground.height_at(point + side), ground.height_at(point - side))
  lower_side - ground.height_at(point) >= least_bend
}

// The landform that someone at `point` is following, if she's facing along `direction`. She needn't
// be on its very middle. Any slope that's neither a ridge nor a valley is a hillside.
pub fn followed(ground: Ground, point: Point, direction: Point) -> Landform {
  for offset in [0.0, -20.0, 20.0, -40.0, 40.0] {
    nearby = point + direction.across() * offset
    if is_crest(ground, nearby, direction) { return :ridge }
    if is_floor(ground, nearby, direction) { return :valley }
  }

  :hill
}

// Water leaves a saddle along `spill` on one side, and the opposite way on the other.
pub data Saddle { place: Point, spill: Point }

// How far a point is from the saddle's divide. The sign tells one side from the other.
pub fn Saddle.side_of(self, point: Point) -> F64 { (point - @place).dot(@spill) }

// A saddle's divide is dashed for this many meters each way.
const dashed_reach = 70.0

// The two ends of the dashes.
pub fn Saddle.dashes(self) -> List<Point> {
  along_divide = @spill.across() * dashed_reach
  [@place - along_divide, @place + along_divide]
}

pub fn Saddle.is_crossed_by(self, line: [Point]) -> Bool {
  for at in 1..line.size {
    (was, now) = (@side_of(line[at - 1]), @side_of(line[at]))
    if (was > 0.0) == (now > 0.0) { continue }
    crossing = line[at - 1].toward(line[at], was / (was - now))
    if crossing.distance(@place) <= dashed_reach { return true }
  }

  false
}

// A post's neighbors, in order round it.
const neighbors = [(1, 0), (1, 1), (0, 1), (-1, 1), (-1, 0), (-1, -1), (0, -1), (1, -1)]

const ring: List<Point> = List.filled_by(24, i => heading(tau * F64(i) / 24.0))

pub fn summits_of(ground: Ground) -> List<Point> {
  posts_where(ground, (column, row) => {
    neighbors.all(step => not is_higher(ground, column, row, step))
      and rises_around(ground, post_position(column, row)).all(rise => rise < -1.0)
  })
}

// A hollow would trap water, and its contours would look just like a hill's.
pub fn has_hollow(ground: Ground) -> Bool {
  hollows = posts_where(ground, (column, row) => {
    neighbors.all(step => is_higher(ground, column, row, step))
  })

  not hollows.is_empty()
}

pub fn saddles_of(ground: Ground) -> List<Saddle> {
  places = posts_where(ground, (column, row) => {
    turns_around(ground, column, row) >= 4
      and has_two_sides(rises_around(ground, post_position(column, row)))
  })

  places.map(place => Saddle { place, spill: spill_at(ground, place) })
}

// Posts that are close together belong to one landform, so only the first of them is kept.
fn posts_where(ground: Ground, is_wanted: fn(Int, Int) -> Bool) -> List<Point> {
  var found = List<Point>()
  for row in 1..ground.rows - 1 {
    for column in 1..ground.columns - 1 {
      if not is_wanted(column, row) { continue }
      place = post_position(column, row)
      if place.distance_to_any(found) > bend_reach { found.push(place) }
    }
  }

  found
}

fn is_higher(ground: Ground, column: Int, row: Int, step: (Int, Int)) -> Bool {
  ground.post(column + step.0, row + step.1) > ground.post(column, row)
}

// How often a post's neighbors change between being higher than it and not.
fn turns_around(ground: Ground, column: Int, row: Int) -> Int {
  var turns = 0, was_higher = is_higher(ground, column, row, neighbors[7])
  for step in neighbors {
    if is_higher(ground, column, row, step) != was_higher {
      turns += 1
      was_higher = not was_higher
    }
  }

  turns
}

fn rises_around(ground: Ground, place: Point) -> List<F64> {
  ring.map(direction => ground.height_at(place + direction * bend_reach) - ground.height_at(place))
}

// Round a saddle, the ground goes up, down, up and down, by enough to matter.
fn has_two_sides(rises: [F64]) -> Bool {
  clear = rises.filter(rise => rise.abs() >= 1.5)
  var turns = 0
  for i, rise in clear {
    if (rise > 0.0) != (clear[(i + 1) % clear.size] > 0.0) { turns += 1 }
  }

  turns >= 4
}

// The line through the saddle whose two ends are lowest.
pub fn spill_at(ground: Ground, place: Point) -> Point {
  rises = rises_around(ground, place)
  half = ring.size / 2
  ring[List.filled_by(half, i => i).min_by(i => rises[i] + rises[i + half]) else 0]
}
