import ./drainage { site_at }
import ./geometry { length_of }
import ./ground { Ground }
import ./samples { alder_culvert, line_through }

test "a culvert is fair at a stream's head, but not above a fork or if it drains the map's edge" {
  set_time_limit(2m)
  culvert = alder_culvert()
  (drainage, land, site) = (culvert.drainage, culvert.land(), culvert.site)
  expect site.stream == :alder and culvert.place().distance(Point(606, 861)) < 1.0
  expect length_of(site.course(land)[site.at..site.at + slack + 1]).is_near(15.0, 0.001)

  above_fork = site_at(land, Point(531, 990)) else panic("it's in Alder Brook")
  expect ask_culvert(drainage, above_fork, :hill) is none
  divide = divide_of(drainage, above_fork) else panic("it's one piece")
  expect can_be_traced(land, divide, divide) and not neighbors_agree(drainage, above_fork, divide)

  on_cedar = site_at(land, Point(1277, 664)) else panic("it's in Cedar Run")
  expect on_cedar.stream == :cedar and ask_culvert(drainage, on_cedar, :hill) is none
  edge = divide_of(drainage, on_cedar) else panic("it's one piece")
  expect edge.any(point => land.ground.depth_inside(point) < 30.0)

  // The spring has no stream above it.
  expect ask_culvert(drainage, Site { ..site, at: 0 }, :hill) is none
}

// A valley runs south along x = 300, from a saddle at y = 100, between ridges 200 m to each side.
fn trough() -> Land {
  ground = Ground(61, 81, point => {
    from_floor = min((point.x - 300.0).abs(), 400.0 - (point.x - 300.0).abs())
    200.0 + 0.3 * from_floor - 0.05 * (point.y - 100.0).abs()
  })

  Land(ground, [Point(300, 130)])
}

test "a culvert is asked once it drains ten hectares" {
  set_time_limit(2m)
  drainage = Drainage(trough())

  // 9.9 and 10.3
  (small, large) = (Site { stream: :alder, at: 46 }, Site { stream: :alder, at: 48 })
  expect ask_culvert(drainage, small, :valley) is none
  expect ask_culvert(drainage, large, :valley) is not none
}

test "a divide has to come within 30 m of a summit on a hill map, and of a saddle on a saddle map" {
  (point, suited) = each(
    (Point(100, 130), [true, true, true, false].list()),
    (Point(300, 130), [false, true, true, true].list()),
    (Point(300, 131), [false, true, true, false].list()),
  )

  expect Landform.all.map(focus => comes_near(trough(), [point], focus, focus_reach)) == suited
}

test "a divide can't be traced if it comes back by the culvert before it has gone round" {
  (culvert, gap) = (Point(300, 500), each(45.0, 55.0))
  west = [Point(50, 500), Point(50, 200), Point(280, 200)]
  east = [Point(320, 200), Point(550, 200), Point(550, 500)]
  divide = line_through([culvert] + west + [culvert - Point(0, gap)] + east + [culvert])
  expect can_be_traced(trough(), divide, divide) == (gap > 50.0)
}

test "rain is followed down to the culvert, or a little way down any other water that it meets" {
  set_time_limit(2m)
  culvert = alder_culvert()
  for inside in [Point(651, 829), Point(800, 700)] {
    rain = culvert.rain_from(inside)
    expect rain[0] == inside and rain.last() == culvert.place()
  }

  below = culvert.site.course(culvert.land())[40..53]
  expect culvert.rain_from(below[0])[1..] == below
  off_the_map = culvert.rain_from(Point(1500, 100))
  expect culvert.land().ground.depth_inside(off_the_map[off_the_map.size - 1]) <= 0.0
}
