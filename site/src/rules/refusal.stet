// Why a drop can't be asked at a place that she chose. `question.ask` decides whether it can.
import ./geometry { Point }
import ./land { Course, Land, Stream }
import ./question {
  divide_margin, grid_around, keeps_near, pen_share, pen_widths_from, rim_around, takes_same_way,
}
import ./runoff { path_from }

pub type Refusal = in_stream(Stream) | runs_off | too_flat | near_edge | near_divide

pub fn why_refused(land: Land, place: Point) -> Refusal {
  if land.stream_at(place) is some(stream) { return :in_stream(stream) }
  if land.stops_rain_from(place) { return :too_flat }
  run = land.run_from(place) else return :runs_off

  // Its own rain reaches a stream, so some of the rain around it either stops or goes another way.
  if all_rain_follows(land, place, run) { return :too_flat }
  if land.ground.depth_inside(place) <= F64(divide_margin) { :near_edge } else { :near_divide }
}

// Whether the rain that `ask` tries keeps to the drop's way, for as far as it runs.
fn all_rain_follows(land: Land, drop: Point, run: Course) -> Bool {
  (stream, path) = (run.stream, run.path)
  follows(land, pen_widths_from(drop), stream, rain => keeps_near(rain, drop, path, pen_share))
    and follows(land, rim_around(drop), stream, rain => keeps_near(rain, drop, path, 1.0))
    and follows(land, grid_around(drop), stream, rain => takes_same_way(rain, path))
}

// Whether the rain from each start keeps near enough, until it reaches the stream or stops on dry
// ground.
fn follows(land: Land, starts: [Point], stream: Stream, is_near: fn([Point]) -> Bool) -> Bool {
  starts.all(start => match land.run_from(start) {
    some(rain) => rain.stream == stream and is_near(rain.path)
    none => land.stops_rain_from(start) and is_near(path_from(land.ground, start))
  })
}
