// Why a drop can't be asked at a place that she chose. `question.ask` decides whether it can.
import ./geometry { Point }
import ./land { Land, Stream }
import ./question { divide_margin }
import ./runoff { path_from }

pub type Refusal = in_stream(Stream) | runs_off | stops_in_hollow | near_edge | near_divide

pub fn why_refused(land: Land, place: Point) -> Refusal {
  if land.stream_at(place) is some(stream) { return :in_stream(stream) }
  if land.run_from(place) is none {
    path = path_from(land.ground, place)
    has_left = land.ground.depth_inside(path[path.size - 1]) <= 0.0
    return if has_left { :runs_off } else { :stops_in_hollow }
  }

  // Its own rain reaches a stream, so the trouble is with the rain around it.
  if land.ground.depth_inside(place) <= F64(divide_margin) { :near_edge } else { :near_divide }
}
