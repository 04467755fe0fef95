import ./ground { Ground }
import ./question { ask }
import ./samples { first_land, roof }
import ./wording

fn told(land: Land, place: Point) -> Text {
  expect ask(land, place) is none
  wording.refusal(why_refused(land, place))
}

test "each place that can't be asked is given its own reason" {
  land = first_land()
  expect told(land, Point(606, 861)) == "That's in Alder Brook, so choose dry ground."
  for place in [Point(1500, 100), Point(0, 700)] {
    expect told(land, place) == "Rain from there runs off the map before it reaches a stream."
  }

  expect told(land, Point(13, 717)) == "That's too close to the edge of the map to judge."
  expect told(roof(), Point(520, 300))
    == "That's too close to a divide to judge, since the rain around it runs different ways."
}

test "rain that stops in a hollow isn't said to run off the map" {
  bowl = Land(Ground(41, 41, point => 0.2 * point.distance(Point(200, 200))), [])
  expect told(bowl, Point(100, 100))
    == "Rain from there stops in a hollow before it reaches a stream."
}
