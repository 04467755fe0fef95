// Why a drop can't be asked at a place that she chose. `question.ask` decides whether it can.
import ./geometry { Point }
import ./land { Land, Stream }
import ./question { divide_margin, rain_around_agrees }

pub type Refusal = in_stream(Stream) | runs_off | too_flat | near_edge | near_divide

pub fn why_refused(land: Land, place: Point) -> Refusal {
  if land.stream_at(place) is some(stream) { return :in_stream(stream) }
  if land.stops_rain_from(place) { return :too_flat }
  run = land.run_from(place) else return :runs_off

  // Its own rain reaches a stream, so the trouble is with the rain around it.
  if rain_around_agrees(land, place, run, may_stop: true) { return :too_flat }
  if land.ground.depth_inside(place) <= F64(divide_margin) { :near_edge } else { :near_divide }
}
