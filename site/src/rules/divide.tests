import ./drainage { site_at }
import ./ground { post_position }
import ./ring { encloses }
import ./samples { first_land }

fn site_near(drainage: Drainage, point: Point) -> Site {
  site_at(drainage.land, point) else panic("the point is in a stream")
}

fn whole_hectares(drainage: Drainage, site: Site) -> F64? {
  divide_of(drainage, site).map(divide => hectares_in(drainage.land.ground, divide).round())
}

test "a catchment grows down its stream, and jumps where a side valley joins" {
  set_time_limit(2m)
  drainage = Drainage(first_land())
  above_fork = site_near(drainage, Point(531, 990))
  expect whole_hectares(drainage, site_near(drainage, Point(606, 861))) == 16.0
  expect whole_hectares(drainage, above_fork) == 19.0
  expect whole_hectares(drainage, Site { ..above_fork, at: above_fork.at + 3 }) == 43.0
}

test "a divide runs from its site and back without gaps, round just the posts that drain there" {
  set_time_limit(2m)
  drainage = Drainage(first_land())
  (land, site) = (drainage.land, site_near(drainage, Point(606, 861)))
  divide = divide_of(drainage, site) else panic("it's one piece")
  expect divide[0] == site.place(land) and divide.last() == site.place(land)
  for i in 1..divide.size { expect divide[i].distance(divide[i - 1]) <= 5.001 }
  for row in 0..land.ground.rows {
    for column in 0..land.ground.columns {
      post = post_position(column, row)
      expect encloses(divide, post) == site.gathers(drainage.meeting(column, row))
    }
  }
}

test "a second piece or a hole is ignored only if it's under a tenth of a hectare" {
  (posts, odd_row) = (each(0, 1, 9, 10, 11), each(10, 30))  // Row 10 is inside the square.
  ground = Ground(40, 40, _ => 0.0)
  edge = only_edge(ground, (column, row) => {
    (1 <= column <= 20 and 1 <= row <= 20) != (row == odd_row and 5 <= column < 5 + posts)
  })

  expect edge.map(ring => hectares_in(ground, ring)) == if posts < 10 { some(4.0) } else { none }
}
