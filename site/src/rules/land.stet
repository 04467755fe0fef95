// A map's ground together with the contours, streams and landforms that are read from it.
import ./contours { Contour, contours_of }
import ./geometry { Point }
import ./ground { Ground, post_position, post_spacing }
import ./landforms { Saddle, saddles_of, summits_of }
import ./runoff { descends, path_from }

// Water has reached a stream once it's about this near the middle of it.
pub const bank_width = 14.0

pub table Stream | letter: Str | title: Str {
  alder          | "A"         | "Alder Brook"
  birch          | "B"         | "Birch Creek"
  cedar          | "C"         | "Cedar Run"
  dipper         | "D"         | "Dipper Beck"
}

pub data Course { key stream: Stream, path: List<Point> }

pub type Land {
  pub readonly ground: Ground,
  pub readonly contours: List<Contour>,
  pub readonly courses: List<Course>,
  pub readonly saddles: List<Saddle>,
  pub readonly summits: List<Point>,
  // The stream that covers each post, row by row.
  wet_posts: List<Stream?>,
}
  claim identical(@contours, contours_of(@ground))

// Each stream is just the path that water takes from its spring.
pub fn Land.new(take ground: Ground, springs: [Point]) -> Land {
  require springs.size <= Stream.all.size

  var courses = List<Course>()
  var wet_posts: List<Stream?> = List.filled(ground.columns * ground.rows, none)
  for i, spring in springs {
    course = Course { stream: Stream.all[i], path: path_from(ground, spring) }
    for point in course.path { soak(edit wet_posts, ground, point, course.stream) }
    courses.push(course)
  }

  (saddles, summits) = (saddles_of(ground), summits_of(ground))
  Land { contours: contours_of(ground), ground, courses, saddles, summits, wet_posts }
}

fn soak(edit wet_posts: [Stream?], ground: Ground, point: Point, stream: Stream) {
  (middle_column, middle_row) = nearest_post(ground, point)
  for row in max(0, middle_row - 2)..min(ground.rows, middle_row + 3) {
    for column in max(0, middle_column - 2)..min(ground.columns, middle_column + 3) {
      if post_position(column, row).distance(point) <= bank_width {
        wet_posts[row * ground.columns + column] = stream
      }
    }
  }
}

fn nearest_post(ground: Ground, point: Point) -> (Int, Int) {
  column = (point.x / post_spacing).round().to_int_clamped(0, ground.columns - 1)
  row = (point.y / post_spacing).round().to_int_clamped(0, ground.rows - 1)
  (column, row)
}

pub fn Land.stream_at(self, point: Point) -> Stream? {
  (column, row) = nearest_post(@ground, point)
  @wet_posts[row * @ground.columns + column]
}

// No point of the line is in a stream, except perhaps its last.
pub spec fn is_dry_until_end(land: Land, line: [Point]) -> Bool {
  every at in 0..line.size - 1 { land.stream_at(line[at]) is none }
}

// The path of a raindrop as far as the first stream that it meets, or none if it meets none.
pub fn Land.run_from(self, drop: Point) -> Course? {
  claim if result is some(run) {
    run.path.size >= 1
      and identical(run.path[0], drop)
      and descends(@ground, run.path)
      and @stream_at(run.path[run.path.size - 1]) == run.stream
      and is_dry_until_end(self, run.path)
  }

  claim (result is none) == path_from(@ground, drop).all(point => @stream_at(point) is none)

  path = path_from(@ground, drop)
  arrival = try path.find_where(point => @stream_at(point) is not none)
  Course { stream: try @stream_at(path[arrival]), path: path[..arrival + 1] }
}

// Whether a raindrop comes to rest on dry ground, before it meets a stream or leaves the map.
pub fn Land.stops_rain_from(self, drop: Point) -> Bool {
  path = path_from(@ground, drop)
  path.all(point => @stream_at(point) is none) and @ground.depth_inside(path[path.size - 1]) > 0.0
}
