// A raindrop that is fair to ask about. The page can only ask a Question, and this file is the
// only one that can make one.
import math { tau }
import ./geometry { Point, heading, is_in_range }
import ./land { Land, Stream, is_dry_until_end }
import ./runoff { descends }

// The radius of the drop's marker, in meters.
const marker_radius = 14.0

// No drop is asked within this many meters of a divide. That's twice the radius of its marker.
pub const divide_margin = 30

// Rain that gets further than this from the model path has taken another way down, so it fell
// beyond a divide, whichever stream it reaches. It's twice the most that a line may stray.
const most_parting = 140.0

// Rain from a pen's width away has to keep within this share of a line's leeway.
pub const pen_share = 0.7

pub type Question {
  pub readonly land: Land,
  pub readonly drop: Point,
  pub readonly path: List<Point>,
  pub readonly stream: Stream,
}
  // The model path leads from the drop to the first stream that it meets, and never goes uphill.
  claim @path.size >= 2 and identical(@path[0], @drop) and is_in_range(@drop)
  claim @land.stream_at(@path[@path.size - 1]) == @stream and is_dry_until_end(@land, @path)
  claim descends(@land.ground, @path)
  claim @land.run_from(@drop) is some(run) and identical(run.path, @path)
  claim is_clear_of_divides(@land, @drop, @path, @stream)
  claim has_room_for_a_pen(@land, @drop, @path)
  claim has_a_fair_rim(@land, @drop, @path, @stream)

// On a 10 m grid around the drop, all the rain within 30 m each way reaches the same stream, and is
// never more than 140 m from the model path on its way there. This lays out its own grid, so
// that a slip in the code's can't go unnoticed.
spec fn is_clear_of_divides(land: Land, drop: Point, path: [Point], stream: Stream) -> Bool {
  every east in -3..4 {
    every south in -3..4 {
      land.run_from(Point { x: drop.x + F64(east) * 10.0, y: drop.y + F64(south) * 10.0 })
          is some(rain)
        and rain.stream == stream
        and never_parts(rain.path, path)
    }
  }
}

spec fn never_parts(rain: [Point], path: [Point]) -> Bool {
  every point in rain {
    any water in path { point.distance(water) <= 140.0 }
  }
}

// Rain from 10 m east, south, west and north never strays by more than 70% of what a line may.
spec fn has_room_for_a_pen(land: Land, drop: Point, path: [Point]) -> Bool {
  every offset in [Point(10, 0), Point(0, 10), Point(-10, 0), Point(0, -10)] {
    land.run_from(drop + offset) is some(rain) and keeps_inside(rain.path, drop, path, 0.7)
  }
}

// Rain from each of the sixteen compass points 14 m away reaches the same stream, and never strays
// by more than a line may.
spec fn has_a_fair_rim(land: Land, drop: Point, path: [Point], stream: Stream) -> Bool {
  every bearing in 0..16 {
    land.run_from(compass_point(drop, bearing)) is some(rain)
      and rain.stream == stream
      and keeps_inside(rain.path, drop, path, 1.0)
  }
}

// The place 14 m from the drop, so many sixteenths of a turn from east.
pub spec fn compass_point(drop: Point, bearing: Int) -> Point {
  require 0 <= bearing < 16

  angle = tau * F64(bearing) / 16.0
  Point { x: drop.x + angle.cos() * 14.0, y: drop.y + angle.sin() * 14.0 }
}

spec fn keeps_inside(rain: [Point], drop: Point, path: [Point], share: F64) -> Bool {
  every point in rain {
    any water in path { point.distance(water) <= stray_limit(drop, point) * share }
  }
}

// A point may stray 35 m plus a sixth of its straight distance from the drop, up to 70 m.
pub spec fn stray_limit(drop: Point, point: Point) -> F64 {
  min(35.0 + point.distance(drop) / 6.0, 70.0)
}

// Returns none if the drop is off the map or in a stream, reaches none, or is too close to a divide
// to judge.
pub fn ask(land: Land, drop: Point) -> Question? {
  claim if result is some(question) {
    identical(question.land, land) and identical(question.drop, drop)
  }

  // A drop is refused for no other reason.
  claim (result is not none)
    == (land.ground.depth_inside(drop) > 0.0
      and land.run_from(drop) is some(water)
      and water.path.size >= 2
      and is_clear_of_divides(land, drop, water.path, water.stream)
      and has_room_for_a_pen(land, drop, water.path)
      and has_a_fair_rim(land, drop, water.path, water.stream))

  if not (land.ground.depth_inside(drop) > 0.0) { return none }
  run = try land.run_from(drop)
  is_fair = run.path.size >= 2
    and leaves_room_for_a_pen(land, drop, run.path)
    and rim_is_fair(land, drop, run.path, run.stream)
    and keeps_clear_of_divides(land, drop, run.path, run.stream)

  if is_fair { Question { land, drop, path: run.path, stream: run.stream } } else { none }
}

// Without this, a line that began a pen's width to one side could be read perfectly and still be
// marked wrong.
fn leaves_room_for_a_pen(land: Land, drop: Point, path: [Point]) -> Bool {
  claim result == has_room_for_a_pen(land, drop, path)

  pen_widths_from(drop).all(start => {
    land.run_from(start) is some(rain) and keeps_near(rain.path, drop, path, pen_share)
  })
}

// She may read the rain from anywhere under the marker, so that from its rim has to be a right
// answer too.
fn rim_is_fair(land: Land, drop: Point, path: [Point], stream: Stream) -> Bool {
  claim result == has_a_fair_rim(land, drop, path, stream)

  rim_around(drop).all(start => {
    land.run_from(start) is some(rain)
      and rain.stream == stream
      and keeps_near(rain.path, drop, path, 1.0)
  })
}

fn keeps_clear_of_divides(land: Land, drop: Point, path: [Point], stream: Stream) -> Bool {
  claim result == is_clear_of_divides(land, drop, path, stream)

  grid_around(drop).all(start => {
    land.run_from(start) is some(rain) and rain.stream == stream and takes_same_way(rain.path, path)
  })
}

pub fn pen_widths_from(drop: Point) -> List<Point> {
  [beside(drop, 1, 0), beside(drop, 0, 1), beside(drop, -1, 0), beside(drop, 0, -1)]
}

pub fn rim_around(drop: Point) -> List<Point> {
  List.filled_by(16, bearing => drop + heading(tau * F64(bearing) / 16.0) * marker_radius)
}

pub fn grid_around(drop: Point) -> List<Point> {
  // The proof of `keeps_clear_of_divides` needs to know where in the list each point is.
  claim every east in -3..4 {
    every south in -3..4 {
      identical(result[7 * (east + 3) + south + 3], beside(drop, east, south))
    }
  }

  reach = divide_margin / 10
  side = 2 * reach + 1
  List.filled_by(side * side, i => beside(drop, i / side - reach, i % side - reach))
}

fn beside(drop: Point, east: Int, south: Int) -> Point {
  drop + Point(F64(east), F64(south)) * 10.0
}

pub fn takes_same_way(rain: [Point], path: [Point]) -> Bool {
  claim result == never_parts(rain, path)

  rain.all(point => path.any(water => point.distance(water) <= most_parting))
}

// Whether the rain keeps within this share of a line's leeway.
pub fn keeps_near(rain: [Point], drop: Point, path: [Point], share: F64) -> Bool {
  claim result == keeps_inside(rain, drop, path, share)

  rain.all(point => {
    limit = leeway_at(drop, point) * share
    path.any(water => point.distance(water) <= limit)
  })
}

// How far from the model path this point of a line may be. Small errors add up, so there's more
// room further from the drop.
pub fn leeway_at(drop: Point, point: Point) -> F64 { min(35.0 + point.distance(drop) / 6.0, 70.0) }
