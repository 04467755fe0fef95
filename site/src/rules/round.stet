// Deals the next map: ground that's shaped by the trainee's progress, and a drop or a culvert
// that suits its focus.
import random { Rng }
import ./chance { somewhere }
import ./culvert { is_well_placed }
import ./geometry { Point, length_of }
import ./ground { Ground }
import ./land { Course, Land }
import ./landforms { Landform, followed }
import ./progress { Mark, Progress }
import ./puzzle { Puzzle }
import ./question { Question, ask }
import ./siting { place_culvert }
import ./terrain { Recipe, invent, map_size }
import ./verdict { Task }

// On flatter ground than this, the contours are too far apart to show which way a drop sets off.
const least_slope = 0.12

pub data Round { dealt_for: Progress, task: Task, puzzle: Puzzle }

pub fn Round.number(self) -> Int { @dealt_for.answered + 1 }
pub fn Round.focus(self) -> Landform { @dealt_for.focus }
pub fn Round.shading(self) -> Int { @dealt_for.shading(@focus()) }

// The nearest stream is usually the right one, except on a map that was dealt for picking.
pub fn Round.is_easier_by(self, way: Task) -> Bool { @task == :draw and way == :pick }

pub fn Round.mark(self, way: Task, misread: Landform?) -> Mark {
  claim if misread is some(landform) { result == :misread(landform) }
  claim if misread is none {
    result == if @task == :draw and way == :pick { Mark.right_but_easier } else { Mark.right }
  }

  if misread is some(landform) { return :misread(landform) }
  if @is_easier_by(way) { :right_but_easier } else { :right }
}

pub fn deal(progress: Progress) -> Round {
  claim result.dealt_for == progress and result.shading() == progress.shading(progress.focus)
  claim (result.puzzle is :culvert(_)) == (progress.answered % 5 == 4)
  claim (result.task == :pick) == (progress.answered % 3 == 2 and result.puzzle is :drop(_))
  claim if result.puzzle is :culvert(culvert) { is_well_placed(culvert, progress.focus) }

  claim before invent(_, recipe, _) { recipe == recipe_for(progress) }

  number = progress.answered + 1
  has_culvert = number % 5 == 0
  task: Task = if number % 3 == 0 and not has_culvert { :pick } else { :draw }
  var rng = random.stream(progress.seed, number)

  // Most lands are fit, and have a fair place, so this seldom takes more than a few tries.
  loop {
    // Few lands have a fair culvert, so that map needs haste to appear within two seconds. Haste
    // would change a drop's map, and saved progress has to go on dealing the same one.
    land = invent(edit rng, recipe_for(progress), is_hasty: has_culvert) else continue
    puzzle: Puzzle = if has_culvert {
      :culvert(place_culvert(edit rng, land, progress.focus) else continue)
    } else {
      :drop(place_drop(edit rng, land, progress.focus, task) else continue)
    }

    return Round { dealt_for: progress, task, puzzle }
  }
}

fn recipe_for(progress: Progress) -> Recipe {
  Recipe {
    hills: progress.extra(:hill),
    valleys: 3 + progress.extra(:valley) * 3 / 2,
    ridges: 1 + progress.extra(:ridge),
    saddles: progress.extra(:saddle),
  }
}

// With each extra, the generator is asked for more of that same landform.
pub proof fn extras_reach_the_recipe(was: Progress, now: Progress, landform: Landform) {
  require now.extra(landform) > was.extra(landform)
  claim amount_in(recipe_for(now), landform) > amount_in(recipe_for(was), landform)
}

spec fn amount_in(recipe: Recipe, landform: Landform) -> Int {
  match landform {
    :hill => recipe.hills
    :valley => recipe.valleys
    :ridge => recipe.ridges
    :saddle => recipe.saddles
  }
}

// Of the drops that suit the focus, this takes the fair one that's hardest to guess.
fn place_drop(edit rng: Rng, land: Land, focus: Landform, task: Task) -> Question? {
  var runs = List<Course>()
  for _ in 0..600 {
    drop = somewhere(edit rng, map_size, 130)
    if land.ground.fall_at(drop).length() < least_slope or not is_beside(land, drop, focus) {
      continue
    }

    run = land.run_from(drop) else continue
    if is_worth_tracing(land.ground, run.path, focus) { runs.push(run) }
    if runs.size == 24 { break }
  }

  runs.sort_by(run => if task == :draw { straightness(run.path) } else { obviousness(land, run) })
  for run in runs {
    if ask(land, run.path[0]) is some(question) { return question }
  }

  none
}

fn straightness(path: [Point]) -> F64 { path[0].distance(path[path.size - 1]) / length_of(path) }

// How many times further the drop is from the nearest wrong stream than from its own.
fn obviousness(land: Land, run: Course) -> F64 {
  own = land.courses.filter(course => course.stream == run.stream).flat_map(course => course.path)
  wrong = land.courses.filter(course => course.stream != run.stream).flat_map(course => course.path)
  run.path[0].distance_to_any(wrong) / run.path[0].distance_to_any(own)
}

// A valley matters further down the path, so a drop for one may fall anywhere.
fn is_beside(land: Land, drop: Point, focus: Landform) -> Bool {
  match focus {
    :hill => drop.distance_to_any(land.summits) < 130.0
    :saddle => land.saddles.any(saddle => saddle.place.distance(drop) < 100.0)
    :ridge => runs_along(land.ground, drop - land.ground.fall_at(drop).unit() * 40.0, :ridge)
    :valley => true
  }
}

fn is_worth_tracing(ground: Ground, path: [Point], focus: Landform) -> Bool {
  250.0 < length_of(path) < 750.0
    and path.all(point => ground.depth_inside(point) > 60.0)
    and (focus != :valley
      or path.count(point => runs_along(ground, point, :valley)) > path.size / 2)
}

fn runs_along(ground: Ground, point: Point, landform: Landform) -> Bool {
  followed(ground, point, ground.fall_at(point).unit()) == landform
}
