// Rain on the whole map. The divides show as the gaps that the trickles run away from.
import ./geometry { Point }
import ./land { Land, Stream, is_dry_until_end }
import ./runoff { descends, outlet_of, step_down }

const drop_spacing = 46.0

// The trickles that reach one stream, or that leave the map without reaching any.
pub data TrickleGroup { stream: Stream?, trickles: List<List<Point>> }

pub fn trickles_by_stream(land: Land) -> List<TrickleGroup> {
  var by_stream = Map<Stream?, List<List<Point>>>()
  for drop in drops_over(land.ground.corner()) {
    (stream, path) = trickle_from(land, drop)
    by_stream.get_or_insert(stream, []).push(thinned(path))
  }

  by_stream.map((stream, trickles) => TrickleGroup { stream, trickles })
}

// A downpour fills any dimple that it meets, and runs on.
pub fn trickle_from(land: Land, drop: Point) -> (Stream?, List<Point>) {
  claim result.1.size >= 1 and identical(result.1[0], drop) and descends(land.ground, result.1)
  claim result.0 == land.stream_at(result.1[result.1.size - 1]) and is_dry_until_end(land, result.1)

  var path: List<Point> = [drop]
  loop {
    here = path[path.size - 1]
    stream = land.stream_at(here)
    if stream is not none or land.ground.depth_inside(here) <= 0.0 { return (stream, path) }
    path.push(
      step_down(land.ground, here) else outlet_of(land.ground, here) else return (none, path)
    )
  }
}

// Every other row is shifted, so that the trickles don't line up.
fn drops_over(size: Point) -> List<Point> {
  var drops = List<Point>()
  for row in 0..(size.y / drop_spacing).to_int_clamped(0, 1000) {
    for column in 0..(size.x / drop_spacing).to_int_clamped(0, 1000) {
      drops.push(Point(F64(column) + 0.5 + F64(row % 2) / 2.0, F64(row) + 0.5) * drop_spacing)
    }
  }

  drops
}

// A quarter of a path's points are enough to draw it by.
fn thinned(path: [Point]) -> List<Point> {
  List.filled_by(path.size.ceil_div(4), i => path[i * 4]) + [path[path.size - 1]]
}
