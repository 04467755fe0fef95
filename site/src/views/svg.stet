// Writes points the way that SVG's attributes take them.
import ../rules/geometry { Point }

pub fn points(line: [Point]) -> Text { line.map(point => pair(point)).join(" ") }
pub fn outline(rings: [List<Point>]) -> Text { rings.map(ring => "M{points(ring)}Z").join("") }
pub fn strokes(lines: [List<Point>]) -> Text { lines.map(line => "M{points(line)}").join("") }
pub fn moved_to(point: Point) -> Text { "translate({pair(point)})" }

fn pair(point: Point) -> Text { "{point.x.to_fixed(1)},{point.y.to_fixed(1)}" }

expect outline([[Point(1, 2), Point(3.26, 4)], [Point(5, 6)]]) == "M1.0,2.0 3.3,4.0ZM5.0,6.0Z"
