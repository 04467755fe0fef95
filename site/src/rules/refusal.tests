import math { tau }
import ./geometry { heading }
import ./ground { Ground }
import ./judge { drop_wrong_turn }
import ./land { Course }
import ./profile { profile_of }
import ./progress { Progress }
import ./question { ask }
import ./round { deal }
import ./runoff { path_from }
import ./samples { first_land, question_of, roof }
import ./verdict { judge_pick }
import ./wording

const too_flat = "Rain from around there reaches ground that's too flat to judge."

fn told(land: Land, place: Point) -> Text {
  expect ask(land, place) is none
  wording.refusal(why_refused(land, place))
}

test "each place that can't be asked is given its own reason" {
  land = first_land()
  expect told(land, Point(606, 861)) == "That's in Alder Brook, so choose dry ground."
  for place in [Point(1500, 100), Point(0, 700)] {
    expect told(land, place) == "Rain from there runs off the map before it reaches a stream."
  }

  expect told(land, Point(13, 717)) == "That's too close to the edge of the map to judge."
  expect told(roof(), Point(520, 300))
    == "That's too close to a divide to judge, since the rain around it runs different ways."
}

test "rain that stops in a hollow isn't said to run off the map" {
  bowl = Land(Ground(41, 41, point => 0.2 * point.distance(Point(200, 200))), [])
  expect told(bowl, Point(100, 100)) == too_flat
}

// A dealt drop keeps to a good slope well inside the map, and runs for 250 m. Hers needn't.
test "any drop that isn't refused can be judged and charted, however short its run" {
  set_time_limit(3m)
  land = first_land()
  var shortest = Int.max_value()
  for i in 0..300 {
    question = ask(land, Point(F64(i % 20), F64(i / 20)) * 80.0 + Point(33, 37)) else continue
    shortest = min(shortest, question.path.size)
    expect drop_wrong_turn(question, question.path) is none
    stream = land.courses[i % land.courses.size].stream
    verdict = judge_pick(question, stream)
    expect (verdict.wrong_turn is none) == (stream == question.stream)
    profile = profile_of(question, verdict, Point(100, 100))
    expect (profile.water + profile.line).all(point => point.is_finite())
  }

  expect shortest == 2
}

fn land_with_flats() -> Land {
  question_of(deal(Progress { seed: 33, answered: 3, focus: :valley })).land
}

test "rain that stops on dry ground isn't put down to a hollow or a divide" {
  land = land_with_flats()
  expect told(land, Point(1123, 793)) == too_flat and told(land, Point(1080, 740)) == too_flat
  expect told(first_land(), Point(740, 580)).contains("too close to a divide")
}

type Fate = agrees | stops | goes_elsewhere

// What becomes of the rain from the grid, the four nearest neighbors and the marker's rim.
fn fates_around(land: Land, drop: Point, water: Course) -> List<Fate> {
  grid = List.filled_by(49, i => Point(F64(i % 7 - 3), F64(i / 7 - 3)) * 10.0)
  rim = List.filled_by(16, i => heading(tau * F64(i) / 16.0) * 14.0)
  (grid + rim).map(offset => {
    rain = land.run_from(drop + offset)
    path = rain?.path else path_from(land.ground, drop + offset)
    has_strayed = path.any(point => {
      leeway = min(35.0 + point.distance(drop) / 6.0, 70.0)
      limit = if rim.has(offset) {
        leeway
      } else if offset.length() == 10.0 {
        0.7 * leeway
      } else {
        140.0
      }

      point.distance_to_any(water.path) > limit
    })

    if has_strayed { return Fate.goes_elsewhere }
    if rain is some(run) {
      return if run.stream == water.stream { Fate.agrees } else { Fate.goes_elsewhere }
    }

    if land.ground.depth_inside(path[path.size - 1]) > 0.0 {
      Fate.stops
    } else {
      Fate.goes_elsewhere
    }
  })
}

test "a divide or an edge is blamed exactly if some rain around the place goes another way" {
  set_time_limit(3m)
  land = land_with_flats()
  var flats = 0, divides_beside_flats = 0
  for i in 0..400 {
    place = Point(F64(i % 20) * 83.0, F64(i / 20) * 62.0) + Point(7, 9)
    water = land.run_from(place) else continue
    if water.path.size < 2 or ask(land, place) is not none { continue }
    fates = fates_around(land, place, water)
    if fates.has(:goes_elsewhere) {
      expect told(land, place).starts_with("That's too close to")
      divides_beside_flats += Int(fates.has(:stops))
    } else {
      expect fates.has(:stops) and told(land, place) == too_flat
      flats += 1
    }
  }

  expect flats > 0 and divides_beside_flats > 0
}
