// Where the rain from each part of the map meets a stream.
import ./geometry { Point }
import ./ground { post_position }
import ./land { Land, Stream }
import ./storm { trickle_from }

// A place on a stream. `at` is a position in the stream's course, which starts at its spring.
pub data Site { stream: Stream, at: Size }

pub fn Site.course(self, land: Land) -> [Point] { land.courses[Int(@stream)].path }
pub fn Site.place(self, land: Land) -> Point { @course(land)[@at] }

// Whether rain that meets a stream there, or meets none, comes down through this site.
pub fn Site.gathers(self, meeting: Site?) -> Bool {
  meeting is some(other) and other.stream == @stream and other.at <= @at
}

// The middle of the stream beside a point, or none if the point is on dry ground.
pub fn site_at(land: Land, point: Point) -> Site? {
  stream = try land.stream_at(point)
  var nearest = Site { stream, at: 0 }, least = F64.infinity()
  for at, middle in land.courses[Int(stream)].path {
    distance = point.distance(middle)
    if distance < least { (nearest, least) = (Site { stream, at }, distance) }
  }

  nearest
}

// Where rain from the point meets a stream, running as it does in the downpour.
pub fn meeting_from(land: Land, point: Point) -> Site? {
  (_, trickle) = trickle_from(land, point)
  site_at(land, trickle[trickle.size - 1])
}

// A land, with where the rain from each of its posts meets a stream, row by row. This is slow to
// work out, and serves for any number of sites.
pub type Drainage { pub readonly land: Land, meetings: List<Site?> }
  claim @meetings.size == @land.ground.columns * @land.ground.rows
  claim every i, meeting in @meetings { meeting == meeting_from(@land, post_number(@land, i)) }

fn post_number(land: Land, i: Size) -> Point {
  post_position(i % land.ground.columns, i / land.ground.columns)
}

pub fn Drainage.new(take land: Land) -> Drainage {
  claim identical(result.land, land)

  count = land.ground.columns * land.ground.rows
  meetings = List.filled_by(count, i => meeting_from(land, post_number(land, i)))
  Drainage { land, meetings }
}

pub fn Drainage.meeting(self, column: Int, row: Int) -> Site? {
  require 0 <= column < @land.ground.columns and 0 <= row < @land.ground.rows
  claim result == meeting_from(@land, post_position(column, row))

  @meetings[row * @land.ground.columns + column]
}
