// The lemmas behind the claims on judging.
part of judge

proof fn water_is_good_at(question: Question, at: Int) {
  require 0 <= at < question.path.size and has_ordinary_numbers(question, question.path)
  claim is_good_at(question, question.path, at)

  is_no_distance_from_itself(question.path[at])
  prove stray_limit(question.drop, question.path[at]) >= 34.0
  water_never_climbs(question, question.path, at)
}

proof fn water_never_climbs(question: Question, path: [Point], at: Int) {
  require 0 <= at < path.size and has_ordinary_numbers(question, path)
  require descends(question.land.ground, path)
  claim has_not_climbed(question, path, at)

  ground = question.land.ground
  stays_below_earlier_points(ground, path, at)
  prove every earlier in 0..at + 1 {
    ground.height_at(path[at]) - ground.height_at(path[earlier]) <= 5.0
  } by {
    a_fall_is_no_climb(ground.height_at(path[at]), ground.height_at(path[earlier]))
  }
}

proof fn is_no_distance_from_itself(point: Point) {
  require is_in_range(point)
  claim point.distance(point) <= 0.001
}

proof fn one_share_is_the_whole(limit: F64) {
  claim identical(limit * 1.0, limit) or (limit.is_nan() and (limit * 1.0).is_nan())
}

proof fn a_fall_is_no_climb(height: F64, earlier: F64) {
  require height.abs() <= 1e6 and earlier.abs() <= 1e6 and height <= earlier
  claim height - earlier <= 5.0
}

proof fn stays_below_earlier_points(ground: Ground, path: [Point], at: Int) {
  require 0 <= at < path.size and descends(ground, path)
  claim every earlier in 0..at { ground.height_at(path[at]) < ground.height_at(path[earlier]) }

  if at > 0 { stays_below_earlier_points(ground, path, at - 1) }
}
