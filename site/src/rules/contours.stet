// Contour lines, traced through the ground's posts by marching squares.
import ./geometry { Point }
import ./ground { Ground, post_position }

// The meters of height between one contour and the next, and between the heavier index contours.
pub const interval = 10
const index_interval = 50

// Each ring encloses ground that's at least this high, or is a hole in such ground. Where a
// contour leaves the map, its ring is closed along the edge.
pub data Contour { key level: Int, rings: List<List<Point>> }

pub fn Contour.is_index(self) -> Bool { @level % index_interval == 0 }

// A post's column and row. Those just outside the grid count as lower than any contour.
type Post = (Int, Int)

// Two neighboring posts that a contour passes between.
type Gate { high: Post, low: Post }

// All of the ground's contours, from the lowest up.
pub fn contours_of(ground: Ground) -> List<Contour> {
  first = (ground.lowest() / F64(interval)).floor().to_int_clamped(-1000, 1000) + 1
  last = (ground.highest() / F64(interval)).floor().to_int_clamped(-1000, 1000)
  List.filled_by(max(0, last - first + 1), i => contour_at(ground, (first + i) * interval))
}

fn contour_at(ground: Ground, level: Int) -> Contour {
  var onward = link_gates(ground, F64(level)), rings = List<List<Point>>()
  for start in onward.keys() {
    var ring = List<Point>(), gate = start
    while onward.swap_remove(gate) is some(next) {
      ring.push(crossing(ground, gate, F64(level)))
      gate = next
    }

    if not ring.is_empty() { rings.push(ring) }
  }

  Contour { level, rings }
}

// Maps each gate that the contour passes through to the one that it reaches next.
fn link_gates(ground: Ground, level: F64) -> Map<Gate, Gate> {
  var onward = Map<Gate, Gate>()
  for row in -1..ground.rows {
    var high_to_west = 0
    for column in -1..ground.columns {
      high_to_east = Int(is_high(ground, column + 1, row, level))
        + Int(is_high(ground, column + 1, row + 1, level))
      if 0 < high_to_west + high_to_east < 4 { link_cell(edit onward, ground, column, row, level) }
      high_to_west = high_to_east
    }
  }

  onward
}

// Going clockwise round the cell, the contour enters where the ground drops below it, and leaves
// where the ground next comes back up.
fn link_cell(edit onward: Map<Gate, Gate>, ground: Ground, column: Int, row: Int, level: F64) {
  corners = [(column, row), (column + 1, row), (column + 1, row + 1), (column, row + 1)]
  are_high = corners.map(corner => is_high(ground, corner.0, corner.1, level))
  for side in 0..4 {
    if not are_high[side] or are_high[(side + 1) % 4] { continue }
    var exit = side + 1
    while not are_high[(exit + 1) % 4] { exit += 1 }
    entrance = Gate { high: corners[side], low: corners[(side + 1) % 4] }
    onward[entrance] = Gate { high: corners[(exit + 1) % 4], low: corners[exit % 4] }
  }
}

fn is_on_grid(ground: Ground, column: Int, row: Int) -> Bool {
  0 <= column < ground.columns and 0 <= row < ground.rows
}

fn is_high(ground: Ground, column: Int, row: Int, level: F64) -> Bool {
  is_on_grid(ground, column, row) and ground.post(column, row) >= level
}

fn crossing(ground: Ground, gate: Gate, level: F64) -> Point {
  (high, low) = (gate.high, gate.low)
  start = post_position(high.0, high.1)
  if not is_on_grid(ground, low.0, low.1) { return start }
  (top, bottom) = (ground.post(high.0, high.1), ground.post(low.0, low.1))
  start.toward(post_position(low.0, low.1), (top - level) / (top - bottom))
}
