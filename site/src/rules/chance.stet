import random { Rng }
import ./geometry { Point }

pub fn between(edit rng: Rng, low: F64, high: F64) -> F64 { low + (high - low) * rng.float() }

pub fn either_side(edit rng: Rng) -> F64 {
  if rng.chance(0.5) { 1.0 } else { -1.0 }
}

// A point on a map of this size, at least `margin` from its edges.
pub fn somewhere(edit rng: Rng, size: Point, margin: F64) -> Point {
  x = between(edit rng, margin, size.x - margin)
  Point(x, between(edit rng, margin, size.y - margin))
}
