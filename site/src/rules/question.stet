// A raindrop that is fair to ask about. The page can only ask a Question, and this file is the
// only one that can make one.
import ./geometry { Point, distances_along }
import ./land { Land, Stream }
import ./runoff { descends }

// No drop is asked within this many meters of a divide. That's twice the radius of its marker.
const divide_margin = 30

// Rain that gets further than this from the model path has taken another way down, so it fell
// beyond a divide, whichever stream it reaches. It's twice the most that a line may stray.
const most_parting = 140.0

pub type Question {
  pub readonly land: Land,
  pub readonly drop: Point,
  pub readonly path: List<Point>,
  pub readonly stream: Stream,
}
  // The model path leads from the drop to its stream, and never goes uphill on the way.
  claim @path.size >= 2 and identical(@path[0], @drop)
  claim @land.stream_at(@path[@path.size - 1]) == @stream
  claim descends(@land.ground, @path)
  claim is_clear_of_divides(@land, @drop, @path, @stream)

// On a 10 m grid around the drop, all the rain within 30 m each way reaches the same stream, and is
// never more than 140 m from the model path on its way there.
spec fn is_clear_of_divides(land: Land, drop: Point, path: [Point], stream: Stream) -> Bool {
  every east in -3..4 {
    every south in -3..4 {
      land.run_from(beside(drop, east, south)) is some(rain)
        and rain.stream == stream
        and never_parts(rain.path, path)
    }
  }
}

spec fn never_parts(rain: [Point], path: [Point]) -> Bool {
  every point in rain {
    any water in path { point.distance(water) <= 140.0 }
  }
}

fn beside(drop: Point, east: Int, south: Int) -> Point {
  drop + Point(F64(east), F64(south)) * 10.0
}

// Returns none if the drop is in a stream, reaches none, or is too close to a divide to judge.
pub fn ask(land: Land, drop: Point) -> Question? {
  claim if result is some(question) {
    identical(question.land, land) and identical(question.drop, drop)
  }

  run = try land.run_from(drop)
  if run.path.size < 2 or not neighbors_keep_near(land, drop, run.path) { return none }
  if not neighbors_agree(land, drop, run.path, run.stream) { return none }
  Question { land, drop, path: run.path, stream: run.stream }
}

fn neighbors_agree(land: Land, drop: Point, path: [Point], stream: Stream) -> Bool {
  claim result == is_clear_of_divides(land, drop, path, stream)

  reach = divide_margin / 10
  for east in -reach..reach + 1 {
    for south in -reach..reach + 1 {
      rain = land.run_from(beside(drop, east, south)) else return false
      if rain.stream != stream or not takes_same_way(rain.path, path) { return false }
    }
  }

  true
}

fn takes_same_way(rain: [Point], path: [Point]) -> Bool {
  claim result == never_parts(rain, path)

  rain.all(point => path.any(water => point.distance(water) <= most_parting))
}

// How far from the model path a line may be, once it has traveled this far. Small errors add up,
// so there's more room further on.
pub fn leeway_after(traveled: F64) -> F64 { min(35.0 + traveled / 6.0, 70.0) }

// The four nearest neighbors have to keep well inside a line's leeway. Otherwise a line that began
// a pen's width to one side could be read perfectly and still be marked wrong.
fn neighbors_keep_near(land: Land, drop: Point, path: [Point]) -> Bool {
  for (east, south) in [(1, 0), (0, 1), (-1, 0), (0, -1)] {
    other = land.run_from(beside(drop, east, south)) else return false
    for i, traveled in distances_along(other.path) {
      if other.path[i].distance_to_any(path) > leeway_after(traveled) * 0.7 { return false }
    }
  }

  true
}
