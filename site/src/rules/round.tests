import math { tau }
import ./chance { between }
import ./geometry { distances_along, heading, steps_between }
import ./judge { DropWrongTurn, drop_wrong_turn }
import ./land { Stream }
import ./progress { Skill }
import ./runoff { path_from }
import ./samples { culvert_of, judged_outline, question_of, sample_round }
import ./sketch { Sketch }
import ./verdict { judge_drop_sketch, judge_pick }

test "each landform's extras go to its own part of the recipe" {
  progress = Progress { seed: 1, focus: :saddle, saddle: Skill { trouble: 2 } }
  expect recipe_for(progress) == Recipe { hills: 0, valleys: 3, ridges: 1, saddles: 6 }
  mixed = Progress {
    ..progress,
    focus: :valley,
    ridge: Skill { trouble: 2 },
    hill: Skill { trouble: 1 },
  }

  expect recipe_for(mixed) == Recipe { hills: 1, valleys: 6, ridges: 3, saddles: 2 }
}

// The most that the ground rises anywhere along the path, between its points as well as at them.
fn worst_rise(ground: Ground, path: [Point]) -> F64 {
  var lowest = ground.height_at(path[0]), worst = 0.0
  for i in 1..path.size {
    for point in steps_between(path[i - 1], path[i], 0.5) {
      lowest = min(lowest, ground.height_at(point))
      worst = max(worst, ground.height_at(point) - lowest)
    }
  }

  worst
}

// Follows the water on down its stream, while swaying 6 m to each side.
fn shaky_tracing(question: Question) -> Sketch {
  var sketch = Sketch(:drop(question))
  water = path_from(question.land.ground, question.drop)
  for i, traveled in distances_along(water) {
    sideways = question.land.ground.fall_at(water[i]).unit().across()
    sketch.draw_to(water[i] + sideways * 6.0 * (traveled / 15.0).sin())
  }

  sketch
}

// The furthest that rain from the grid around the drop gets from the model path, on its way to the
// drop's stream.
fn widest_parting(question: Question) -> F64 {
  var widest = 0.0
  for east in -30..=30 by 10 {
    for south in -30..=30 by 10 {
      start = question.drop + Point(F64(east), F64(south))
      rain = question.land.run_from(start) else panic("it reaches a stream")
      expect rain.stream == question.stream
      for point in rain.path { widest = max(widest, point.distance_to_any(question.path)) }
    }
  }

  widest
}

// What the judge says against the rain from each of the sixteen compass points 14 m from the drop.
fn blames_from_rim(question: Question) -> List<DropWrongTurn> {
  starts = List.filled_by(16, i => question.drop + heading(tau * F64(i) / 16.0) * 14.0)
  starts.filter_map(start => {
    rain = question.land.run_from(start) else panic("it reaches a stream")
    drop_wrong_turn(question, rain.path)
  })
}

test "a dealt question is fair" {
  set_time_limit(3m)
  seed = each(0..48)
  question = question_of(sample_round(seed))
  expect worst_rise(question.land.ground, question.path) < 0.1

  // The proof covers a grid around the drop, and this tries points between those.
  var rng = random.new(seed)
  for _ in 0..60 {
    nearby = question.drop + heading(between(edit rng, 0, tau)) * between(edit rng, 0, 30)
    expect question.land.run_from(nearby)?.stream == question.stream
  }

  verdict = judge_drop_sketch(shaky_tracing(question)) else panic("it reaches a stream")
  expect verdict.wrong_turn is none
  for course in question.land.courses {
    is_blamed = judge_pick(question, course.stream).misread() is not none
    expect is_blamed == (course.stream != question.stream)
  }
}

test "every landform gets a fair map, to draw or to pick, whatever she has misread" {
  set_time_limit(3m)
  focus = each(Landform.all)
  troubles = each(0..81)  // Its four digits in base 3 are the four landforms' trouble.
  progress = Progress {
    seed: u32(troubles * 4 + Int(focus)),
    answered: [0, 1, 2, 3, 6][troubles % 5],  // The map after 4 answers has a culvert.
    focus,
    hill: Skill { trouble: troubles % 3 },
    valley: Skill { trouble: troubles / 3 % 3 },
    ridge: Skill { trouble: troubles / 9 % 3 },
    saddle: Skill { trouble: troubles / 27 },
  }

  question = question_of(deal(progress))
  expect widest_parting(question) <= 140.0
  expect drop_wrong_turn(question, question.path) is none
  expect blames_from_rim(question) == []
  expect question.land.ground.fall_at(question.drop).length() >= 0.12
  expect is_beside(question.land, question.drop, focus)
  expect is_worth_tracing(question.land.ground, question.path, focus)
}

test "a drop between two ways down to one stream gives way to a fair one on the same landform" {
  (once, twice) = (Skill { trouble: 1 }, Skill { trouble: 2 })
  (progress, crest) = each(
    (Progress { seed: 1309, answered: 3, focus: :valley, valley: twice }, Point(1451, 590)),
    (Progress { seed: 1319, answered: 3, focus: :saddle, saddle: once }, Point(310, 979)),
    (Progress { seed: 1058, answered: 3, focus: :ridge, ridge: twice }, Point(969, 977)),
    (Progress { seed: 1005 }, Point(461, 337)),
  )

  question = question_of(deal(progress))
  expect question.drop.distance(crest) > 1.0
  expect widest_parting(question) <= 140.0
  expect is_beside(question.land, question.drop, progress.focus)
  expect is_worth_tracing(question.land.ground, question.path, progress.focus)
}

test "a drop gives way to a fair one if rain from its marker's rim would be a wrong answer" {
  (progress, unfair, rim) = each(
    (Progress { seed: 85, focus: :valley }, Point(453.17, 998.15), Point(0, -14)),
    (Progress { seed: 135, focus: :ridge }, Point(685.15, 425.11), Point(14, 0)),
  )

  question = question_of(deal(progress))
  rain = question.land.run_from(question.drop + rim) else panic("it reaches a stream")
  expect drop_wrong_turn(question, rain.path) is none
  expect question.drop.distance(unfair) > 1.0 and ask(question.land, unfair) is none
  expect is_beside(question.land, question.drop, progress.focus)
  expect is_worth_tracing(question.land.ground, question.path, progress.focus)
}

test "a drop whose neighbors all take its way down is asked, and tracing the water passes" {
  (seed, drop, stream, parting) =
    each((1000, Point(302, 457), Stream.alder, 75.0), (41, Point(1078, 252), Stream.cedar, 42.0))

  question = question_of(deal(Progress { seed: u32(seed) }))
  expect question.drop.distance(drop) < 1.0 and question.stream == stream
  expect widest_parting(question).round() == parting
  verdict = judge_drop_sketch(shaky_tracing(question)) else panic("it reaches a stream")
  expect verdict.wrong_turn is none
}

test "the same progress deals the same map, and an answer brings a new one" {
  progress = Progress { seed: 5 }
  expect question_of(deal(progress)).path == question_of(deal(progress)).path
  expect question_of(deal(Progress { ..progress, answered: 1 })).drop
    != question_of(deal(progress)).drop
}

test "when she's asked to pick, the nearest stream is sometimes right and sometimes wrong" {
  set_time_limit(2m)
  questions = List.filled_by(16, i => {
    question_of(deal(Progress { seed: u32(i), answered: 2, focus: Landform.all[i % 4] }))
  })

  nearest_is_right = questions.count(question => {
    nearest = question.land.courses.min_by(course => question.drop.distance_to_any(course.path))
    nearest?.stream == question.stream
  })

  expect 3 <= nearest_is_right <= 12
}

fn questions_after(misread: Landform) -> List<Question> {
  List.filled_by(6, seed => {
    start = Progress { seed: u32(seed) }
    var progress = copy start
    progress.record(start, :misread(misread))
    question_of(deal(progress))
  })
}

test "a misread landform is where the next drop falls, and the next map has more of it" {
  set_time_limit(2m)
  (hills, saddles) = (questions_after(:hill), questions_after(:saddle))
  (valleys, ridges) = (questions_after(:valley), questions_after(:ridge))
  expect hills.all(asked => asked.drop.distance_to_any(asked.land.summits) < 130.0)
  expect saddles.all(
    asked => asked.land.saddles.any(saddle => saddle.place.distance(asked.drop) < 100.0)
  )
  expect valleys.all(
    asked => asked.path.count(point => runs_along(asked.land.ground, point, :valley)) > 25
  )
  expect ridges.all(asked => {
    directions = List.filled_by(16, i => heading(tau * F64(i) / 16.0))
    directions.any(direction => followed(asked.land.ground, asked.drop, direction) == :ridge)
  })

  expect hills.sum(asked => asked.land.summits.size)
    > valleys.sum(asked => asked.land.summits.size) + 12
  expect saddles.sum(asked => asked.land.saddles.size)
    > valleys.sum(asked => asked.land.saddles.size) + 12
}

test "every fifth map has a culvert, even where a pick was due, and the other thirds are picks" {
  set_time_limit(2m)
  answered = each(2, 4, 9, 11, 14)
  round = deal(Progress { seed: 3, answered })
  expect (round.puzzle is :culvert(_)) == (answered is 4 | 9 | 14)
  expect (round.task == :pick) == (answered is 2 | 11)
}

test "every landform gets a culvert, whose divide passes when it's traced with a shaky pen" {
  set_time_limit(3m)
  seed = each(0..24)
  round = sample_round(seed, answered: 4 + seed % 5 * 5)
  (culvert, focus) = (culvert_of(round), round.focus())
  (land, divide) = (culvert.land(), culvert.divide)
  expect land.stream_at(culvert.place()) == culvert.site.stream
  expect length_of(culvert.site.course(land)[..culvert.site.at + 1]).round() >= 30.0
  landmarks = if focus == :hill { land.summits } else { land.saddles.map(saddle => saddle.place) }
  expect focus is :ridge | :valley or landmarks.any(place => place.distance_to_any(divide) <= 30.0)

  shaky = List.filled_by(divide.size, i => divide[i] + heading(F64(i) / 3.0) * 6.0)
  for corners in [divide, divide.reversed(), shaky, shaky.reversed()] {
    expect judged_outline(culvert, corners).wrong_turn is none
  }
}
