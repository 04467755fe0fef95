import random
import ./samples { first_land, roof }

test "a culvert is placed on the one stream that has a fair site, clear of that stream's name" {
  set_time_limit(2m)
  land = first_land()
  var rng = random.new(1)
  culvert = place_culvert(edit rng, land, :hill) else panic("Alder Brook has fair sites")
  expect culvert.site.stream == :alder
  expect culvert.place().distance(name_place(land.ground, land.courses[0])) > 120.0
}

test "a land whose streams all drain its edge has no likely site" {
  expect likely_sites(roof(), :valley) == []
}
