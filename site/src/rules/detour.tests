import ./samples { pass }

// A meter costs 1 straight downhill, 2 along a contour and 3 straight uphill, and a meter of climb
// costs 25 more.
fn plain_cost(ground: Ground, from: Point, to: Point) -> F64 {
  downhill = (to - from).dot(ground.fall_at(from).unit())
  2.0 * from.distance(to)
    - downhill
    + 25.0 * max(0.0, ground.height_at(to) - ground.height_at(from))
}

// Tries every king's and knight's move on a 20 m grid, over and over, until nothing gets cheaper.
fn least_cost(land: Land, drop: Point, stream: Stream) -> F64 {
  places = List.filled_by(51 * 51, i => Point(F64(i % 51 * 20), F64(i / 51 * 20)))
  var costs = places.map(place => if place == drop { 0.0 } else { F64.infinity() })
  var changed = Deque<Int>()
  changed.push_back(places.find(drop) else panic("the drop is on the grid"))
  while changed.pop_front() is some(from) {
    for row in max(0, from / 51 - 2)..min(51, from / 51 + 3) {
      for column in max(0, from % 51 - 2)..min(51, from % 51 + 3) {
        to = row * 51 + column
        move = (places[to] - places[from]) / 20.0
        if not [1.0, 2.0, 5.0].has(move.dot(move)) { continue }
        cost = costs[from] + plain_cost(land.ground, places[from], places[to])
        if cost < costs[to] - 0.000_001 {
          costs[to] = cost
          changed.push_back(to)
        }
      }
    }
  }

  var least = F64.infinity()
  for i, place in places {
    if land.stream_at(place) == stream { least = min(least, costs[i]) }
  }

  least
}

test "the way to a wrong stream is as easy as the easiest that a plain search finds" {
  land = pass()
  drop = each(Point(540, 400), Point(700, 100), Point(820, 900))
  corners =
    easiest_way(land, drop, :alder).filter(point => point.x % 20.0 == 0.0 and point.y % 20.0 == 0.0)
  var cost = 0.0
  for i in 1..corners.size { cost += plain_cost(land.ground, corners[i - 1], corners[i]) }
  expect cost.is_near(least_cost(land, drop, :alder), 0.001)
}
