// The ground inside a ring, which is a line whose last point is joined to its first. It may run
// either way round, cross itself, or go round twice.
import ./geometry { Point }
import ./ground { Ground, post_position, post_spacing }

const square_meters_per_hectare = 10_000.0

// Where a ring crosses a line that runs east. `way` is 1 if it's heading south, and -1 if north.
pub data Crossing { x: F64, way: i8 }

pub fn crossings(ring: [Point], y: F64) -> List<Crossing> {
  var found = List<Crossing>(), from = ring.last() else return []
  for to in ring {
    if (from.y > y) != (to.y > y) {
      x = from.toward(to, (y - from.y) / (to.y - from.y)).x
      found.push(Crossing { x, way: if to.y > y { 1 } else { -1 } })
    }

    from = to
  }

  found
}

// The ring winds round a place unless the crossings to its west cancel out.
pub fn wind_round(crossed: [Crossing], x: F64) -> Bool {
  crossed.sum(crossing => if crossing.x < x { Int(crossing.way) } else { 0 }) != 0
}

pub fn encloses(ring: [Point], point: Point) -> Bool {
  wind_round(crossings(ring, point.y), point.x)
}

// This measures along each row of posts, so ground that's gone round twice counts once.
pub fn hectares_in(ground: Ground, ring: [Point]) -> F64 {
  var length = 0.0
  for row in 0..ground.rows {
    crossed = crossings(ring, post_position(0, row).y).sorted_by(crossing => crossing.x)
    for i in 1..crossed.size {
      if wind_round(crossed, crossed[i].x) { length += crossed[i].x - crossed[i - 1].x }
    }
  }

  length * post_spacing / square_meters_per_hectare
}
