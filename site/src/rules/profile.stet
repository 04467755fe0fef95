// A drop's verdict seen from the side: height against distance, for the water and for her line.
import ./geometry { Point, distances_along, length_of }
import ./ground { Ground }
import ./question { Question }
import ./verdict { DropVerdict }

// The lines are scaled to fill a chart, whose top is `highest` and whose right edge is `length`.
pub data Profile {
  water: List<Point>,
  line: List<Point>,
  wrong_turn: Point?,
  lowest: F64,
  highest: F64,
  length: F64,
}

pub fn profile_of(question: Question, verdict: DropVerdict, chart: Point) -> Profile {
  // A line that wanders on for long is cut short, so that it doesn't squash the part that matters.
  judged = verdict.line[..verdict.wrong_turn.map(turn => turn.at + 1) else verdict.line.size]
  limit = 1.25 * max(length_of(question.path), length_of(judged))
  water = from_the_side(question.land.ground, question.path)
  line = from_the_side(question.land.ground, verdict.line).filter(point => point.x <= limit)

  var lowest = water[0].y, highest = water[0].y, length = 0.0
  for point in water + line {
    (lowest, highest, length) = (min(lowest, point.y), max(highest, point.y), max(length, point.x))
  }

  scale = Point(chart.x / length, chart.y / (highest - lowest))
  charted = on_chart(line, highest, scale)
  wrong_turn = verdict.wrong_turn.map(turn => charted[turn.at])
  Profile {
    water: on_chart(water, highest, scale),
    line: charted,
    wrong_turn,
    lowest,
    highest,
    length,
  }
}

fn from_the_side(ground: Ground, line: [Point]) -> List<Point> {
  distances = distances_along(line)
  List.filled_by(line.size, i => Point(distances[i], ground.height_at(line[i])))
}

fn on_chart(points: [Point], highest: F64, scale: Point) -> List<Point> {
  points.map(point => Point(point.x * scale.x, (highest - point.y) * scale.y))
}
