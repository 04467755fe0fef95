// Simple lands whose answers can be worked out by hand.
import ./culvert { Culvert, ask_culvert }
import ./drainage { Drainage, site_at }
import ./geometry { Point, steps_between }
import ./ground { Ground }
import ./land { Land }
import ./progress { Progress }
import ./question { Question }
import ./round { Round, deal }
import ./sketch { Sketch }

// A divide runs from north to south along x = 500, with `crest` giving its height above the
// streams. Alder Brook runs south along x = 100, and Birch Creek along x = 900.
fn between_streams(southward_fall: F64, crest: fn(Point) -> F64) -> Land {
  ground = Ground(101, 101, point => {
    from_divide = (point.x - 500.0).abs()
    share = (400.0 - from_divide).abs() / 400.0
    200.0 - southward_fall * point.y + share * crest(point)
  })

  Land(ground, [Point(100, 20), Point(900, 20)])
}

// A ridge like a roof. On its sides, water runs two meters outward for each meter south.
pub fn roof() -> Land { between_streams(0.1, _ => 80.0) }

// The divide dips to a saddle at about (500, 500).
pub fn pass() -> Land {
  between_streams(0.02, point => {
    nearness = max(0.0, 1.0 - (point.x - 500.0).abs() / 400.0)
    60.0 + nearness * (point.y - 490.0) * (point.y - 490.0) / 1000.0
  })
}

// A line through the corners, with a point at least every 5 m.
pub fn line_through(corners: [Point]) -> List<Point> {
  var line: List<Point> = [corners[0]]
  for i in 1..corners.size { line.append(steps_between(corners[i - 1], corners[i], 5.0)) }
  line
}

pub fn question_of(round: Round) -> Question {
  :drop(question) = round.puzzle else panic("the map has a drop")
  question
}

pub fn culvert_of(round: Round) -> Culvert {
  :culvert(culvert) = round.puzzle else panic("the map has a culvert")
  culvert
}

// The ground of seed 3's first map, on which Alder Brook has a fair culvert at (606, 861).
pub fn first_land() -> Land { question_of(deal(Progress { seed: 3 })).land }

pub fn alder_culvert() -> Culvert {
  land = first_land()
  site = site_at(land, Point(606, 861)) else panic("it's in Alder Brook")
  ask_culvert(Drainage(land), site, :hill) else panic("it's fair")
}

// A rough outline of that culvert's ground, which passes.
pub const round_alder: List<Point> = [
  Point(500, 740), Point(520, 510), Point(720, 580), Point(940, 580), Point(970, 920),
  Point(770, 970),
]

// One stroke, straight from the culvert through the corners and back.
pub fn outline_through(culvert: Culvert, corners: [Point]) -> Sketch {
  var sketch = Sketch(:culvert(culvert))
  for corner in corners + [culvert.place()] { sketch.draw_to(corner) }
  sketch
}
