// Someone who picks a wrong stream has drawn no line to blame. So we find the most water-like line
// that would have led there, and blame that.
import ./geometry {
  Point, has_no_gaps, is_in_range, joins_without_a_gap, point_spacing, steps_between,
}
import ./ground { Ground }
import ./land { Land, Stream }

const cell_size = 20.0

// So many cells east and south of the drop.
type Cell = (Int, Int)

// A knight's moves as well as a king's, so that the line needn't be a staircase.
const moves: List<Cell> =
  List.filled_by(25, i => (i % 5 - 2, i / 5 - 2)).filter(move => move.0 % 2 != 0 or move.1 % 2 != 0)

data Visit { cell: Cell, from: Cell, cost: F64 }

fn is_cheaper(a: Visit, b: Visit) -> Bool { a.cost < b.cost }

fn place_of(drop: Point, cell: Cell) -> Point { drop + Point(F64(cell.0), F64(cell.1)) * cell_size }

// The line starts at the drop, has no gaps, and ends in the stream.
pub spec fn leads_to(land: Land, line: [Point], drop: Point, stream: Stream) -> Bool {
  line.size >= 1
    and identical(line[0], drop)
    and has_no_gaps(line)
    and land.stream_at(line[line.size - 1]) == stream
}

// This is Dijkstra's search.
pub fn easiest_way(land: Land, drop: Point, stream: Stream) -> List<Point> {
  proved require is_in_range(drop)
  claim leads_to(land, result, drop, stream)

  var came_from = Map<Cell, Cell>(), frontier = Heap<Visit>()
  frontier.push(Visit { cell: (0, 0), from: (0, 0), cost: 0 }, is_cheaper)
  loop {
    invariant every _, from in came_from { is_in_range(place_of(drop, from)) }
    invariant are_in_range(frontier.items(), drop)

    visit = frontier.pop(is_cheaper) else panic("a stream is too wide for the search to miss")
    if came_from.has(visit.cell) { continue }
    came_from[visit.cell] = visit.from
    here = place_of(drop, visit.cell)
    if land.stream_at(here) == stream { return line_to(came_from, drop, visit.cell) }
    for move in moves {
      cell = (visit.cell.0 + move.0, visit.cell.1 + move.1)
      there = place_of(drop, cell)
      is_on_map = land.ground.depth_inside(there) >= 0.0
      if came_from.has(cell) or not is_on_map { continue }
      cost = visit.cost + effort(land.ground, here, there)
      frontier.push(Visit { cell, from: visit.cell, cost }, is_cheaper)
    }
  }
}

spec fn are_in_range(visits: [Visit], drop: Point) -> Bool {
  every visit in visits {
    is_in_range(place_of(drop, visit.cell)) and is_in_range(place_of(drop, visit.from))
  }
}

// Straight downhill is cheapest, across the slope costs more, and climbing costs most.
fn effort(ground: Ground, from: Point, to: Point) -> F64 {
  swerve = 1.0 - (to - from).unit().dot(ground.fall_at(from).unit())
  climb = max(0.0, ground.height_at(to) - ground.height_at(from))
  from.distance(to) * (1.0 + swerve) + 25.0 * climb
}

// The line from the drop to the goal, by the way that the search came.
fn line_to(came_from: Map<Cell, Cell>, drop: Point, goal: Cell) -> List<Point> {
  proved require is_in_range(drop) and is_in_range(place_of(drop, goal))
  proved require every _, from in came_from { is_in_range(place_of(drop, from)) }
  claim result.size >= 1 and identical(result[0], drop) and has_no_gaps(result)
  claim identical(result[result.size - 1], place_of(drop, goal))

  from = came_from.get(goal) else panic("each visited cell came from another")
  so_far: List<Point> = if from == (0, 0) { [drop] } else { line_to(came_from, drop, from) }
  steps = steps_between(so_far[so_far.size - 1], place_of(drop, goal), point_spacing)
  proof joins_without_a_gap(so_far, steps)
  so_far + steps
}
