import random
import ./landforms { Landform, followed, saddles_of, summits_of }

const plain = Recipe { hills: 1, valleys: 3, ridges: 1, saddles: 1 }

fn lands(recipe: Recipe, count: Int) -> List<Land> {
  var rng = random.new(7), found = List<Land>()
  while found.size < count { found.push(invent(edit rng, recipe) else continue) }
  found
}

fn amount_of(land: Land, landform: Landform) -> Int {
  points = List.filled_by(30 * 22, i => post_position(5 + i % 30 * 5, 5 + i / 30 * 5))
  match landform {
    :hill => summits_of(land.ground).size
    :saddle => saddles_of(land.ground).size
    :ridge => points.count(point => is_on_ridge(land.ground, point))
    :valley => points.count(point => is_in_dry_valley(land, point))
  }
}

fn is_on_ridge(ground: Ground, point: Point) -> Bool {
  followed(ground, point, ground.fall_at(point).unit()) == :ridge
}

// The streams' own valleys are on every map, whatever its recipe.
fn is_in_dry_valley(land: Land, point: Point) -> Bool {
  directions = List.filled_by(8, i => heading(tau * F64(i) / 16.0))
  directions.any(direction => followed(land.ground, point, direction) == :valley)
    and land.courses.all(course => point.distance_to_any(course.path) > 80.0)
}

test "a recipe with more of a landform makes ground with more of it" {
  set_time_limit(120s)
  (landform, recipe) = each(
    (Landform.hill, Recipe { ..plain, hills: 6 }),
    (Landform.valley, Recipe { ..plain, valleys: 13 }),
    (Landform.ridge, Recipe { ..plain, ridges: 6 }),
    (Landform.saddle, Recipe { ..plain, saddles: 6 }),
  )
  before = lands(plain, 8).sum(land => amount_of(land, landform))
  after = lands(recipe, 8).sum(land => amount_of(land, landform))
  expect F64(after) > 1.3 * F64(before)
}

test "every stream runs downhill from its spring to the edge of the map" {
  for land in lands(plain, 4) {
    expect 3 <= land.courses.size <= 4
    for course in land.courses {
      heights = course.path.map(point => land.ground.height_at(point))
      expect heights == heights.sorted().reversed()
      expect land.ground.depth_inside(course.path[course.path.size - 1]) <= 0.0
    }
  }
}

test "no land has a hollow, even when it's crowded" {
  set_time_limit(120s)
  crowded = Recipe { hills: 2, valleys: 6, ridges: 3, saddles: 6 }
  expect lands(crowded, 10).all(land => not has_hollow(land.ground))
}
