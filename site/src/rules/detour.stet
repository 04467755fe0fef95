// Someone who picks a wrong stream has drawn no line to blame. So we find the most water-like line
// that would have led there, and blame that.
import ./geometry { Point, steps_between }
import ./ground { Ground }
import ./land { Land, Stream }

const cell_size = 20.0

// So many cells east and south of the drop.
type Cell = (Int, Int)

// A knight's moves as well as a king's, so that the line needn't be a staircase.
const moves: List<Cell> =
  List.filled_by(25, i => (i % 5 - 2, i / 5 - 2)).filter(move => move.0 % 2 != 0 or move.1 % 2 != 0)

data Visit { cell: Cell, from: Cell, cost: F64 }

fn is_cheaper(a: Visit, b: Visit) -> Bool { a.cost < b.cost }

fn place_of(drop: Point, cell: Cell) -> Point { drop + Point(F64(cell.0), F64(cell.1)) * cell_size }

// This is Dijkstra's search.
pub fn easiest_way(land: Land, drop: Point, stream: Stream) -> List<Point> {
  claim result.size >= 1 and land.stream_at(result[result.size - 1]) == stream

  var came_from = Map<Cell, Cell>(), frontier = Heap<Visit>()
  frontier.push(Visit { cell: (0, 0), from: (0, 0), cost: 0 }, is_cheaper)
  loop {
    visit = frontier.pop(is_cheaper) else panic("a stream is too wide for the search to miss")
    if came_from.has(visit.cell) { continue }
    came_from[visit.cell] = visit.from
    here = place_of(drop, visit.cell)
    if land.stream_at(here) == stream { return line_before(came_from, drop, visit.cell) + [here] }
    for move in moves {
      cell = (visit.cell.0 + move.0, visit.cell.1 + move.1)
      there = place_of(drop, cell)
      if came_from.has(cell) or land.ground.depth_inside(there) < 0.0 { continue }
      cost = visit.cost + effort(land.ground, here, there)
      frontier.push(Visit { cell, from: visit.cell, cost }, is_cheaper)
    }
  }
}

// Straight downhill is cheapest, across the slope costs more, and climbing costs most.
fn effort(ground: Ground, from: Point, to: Point) -> F64 {
  swerve = 1.0 - (to - from).unit().dot(ground.fall_at(from).unit())
  climb = max(0.0, ground.height_at(to) - ground.height_at(from))
  from.distance(to) * (1.0 + swerve) + 25.0 * climb
}

// The line from the drop to the goal, without the goal itself.
fn line_before(came_from: Map<Cell, Cell>, drop: Point, goal: Cell) -> List<Point> {
  var backward = List<Point>(), cell = goal
  while cell != (0, 0) {
    from = came_from.get(cell) else panic("each visited cell came from another")
    backward.append(steps_between(place_of(drop, cell), place_of(drop, from), 5.0))
    cell = from
  }

  backward.reversed()
}
