// The skeleton of an invented map. Valleys grow inland from its edges, and the ground rises away
// from them, so that all of it drains.
import math { pi, tau }
import random { Rng }
import ./chance { between, either_side }
import ./geometry { Point, heading }

const reach_length = 70.0
const main_spacing = 450.0
const side_slope = 0.29
const main_gradient = 0.05
const branch_gradient = 0.12

// A straight piece of a valley's floor, which rises from its foot to its head.
data Reach { foot: Point, head: Point, foot_height: F64, gradient: F64 }

fn Reach.angle(self) -> F64 { (@head - @foot).angle() }

// The next reach up the valley.
fn Reach.next(self, turn: F64, gradient: F64) -> Reach {
  head = @head + heading(@angle() + turn) * reach_length
  Reach { foot: @head, head, foot_height: @foot_height + @gradient * reach_length, gradient }
}

fn Reach.height_at(self, point: Point) -> F64 {
  share = point.share_along(@foot, @head)
  floor = @foot_height + @gradient * reach_length * share
  floor + side_slope * point.distance(@foot.toward(@head, share))
}

// Each main valley has a stream. The branches are dry, so only the contours show them.
pub type Valleys { size: Point, mains: List<List<Reach>>, branches: List<Reach> = [] }

pub fn Valleys.new(edit rng: Rng, size: Point, count: Size) -> Valleys {
  first_angle = between(edit rng, 0, tau)
  swirl = either_side(edit rng) * between(edit rng, 0.25, 0.55)
  var valleys = Valleys { size, mains: [] }
  for i in 0..count {
    angle = first_angle + tau * F64(i) / F64(count) + between(edit rng, -0.2, 0.2)
    valleys.mains.push([mouth(size, angle, swirl, between(edit rng, 0, 25))])
  }

  // They take turns to grow, so that no valley takes another's room.
  for _ in 0..12 {
    for i in 0..count { valleys.lengthen(i, between(edit rng, -0.3, 0.3)) }
  }

  valleys
}

// A valley's first reach, which ends on the edge of the map in the given direction from its middle.
fn mouth(size: Point, angle: F64, swirl: F64, height: F64) -> Reach {
  outward = heading(angle)
  edge = outward / max(outward.x.abs(), outward.y.abs())
  offset = Point(edge.x * size.x, edge.y * size.y) / 2.0
  head = size / 2.0 + offset
  foot = head - heading(offset.angle() + pi + swirl) * reach_length
  Reach { foot, head, foot_height: height, gradient: main_gradient }
}

fn Valleys.lengthen(edit self, index: Int, turn: F64) {
  next = @mains[index][@mains[index].size - 1].next(turn, main_gradient)
  for i, other in @mains {
    if i != index and other.any(reach => reach.head.distance(next.head) < main_spacing) { return }
  }

  @mains[index].push(next)
}

// Adds a dry side valley where there's most room for one. A crowded map may get none.
pub fn Valleys.add_branch(edit self, edit rng: Rng) {
  var longest = List<Reach>()
  for _ in 0..12 {
    branch = @propose_branch(edit rng)
    if branch.size > longest.size { longest = branch }
  }

  @branches.append(longest)
}

fn Valleys.propose_branch(self, edit rng: Rng) -> List<Reach> {
  main = @mains[rng.below(@mains.size)]
  fork = rng.choice(main[1..]) else return []
  var reach = fork.next(either_side(edit rng) * between(edit rng, 0.8, 1.3), branch_gradient)
  var branch = List<Reach>()
  while branch.size < 5 and @has_room(reach.head, min(160.0, 50.0 * F64(branch.size + 1))) {
    branch.push(reach)
    reach = reach.next(between(edit rng, -0.3, 0.3), branch_gradient)
  }

  branch
}

fn Valleys.has_room(self, point: Point, room: F64) -> Bool {
  0.0 < point.x < @size.x and 0.0 < point.y < @size.y and @distance_from(point) > room
}

// About how far the point is from the nearest valley floor.
pub fn Valleys.distance_from(self, point: Point) -> F64 {
  @least(reach => reach.head.distance(point))
}

pub fn Valleys.height_at(self, point: Point) -> F64 { @least(reach => reach.height_at(point)) }

fn Valleys.least(self, measure: fn(Reach) -> F64) -> F64 {
  var least = F64.infinity()
  for main in @mains {
    for reach in main { least = min(least, measure(reach)) }
  }

  for reach in @branches { least = min(least, measure(reach)) }
  least
}

pub fn Valleys.springs(self) -> List<Point> { @mains.map(main => main[main.size - 1].foot) }
