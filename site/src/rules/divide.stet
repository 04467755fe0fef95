// The edge of the ground that drains to a site on a stream.
import ./contours { contours_of }
import ./drainage { Drainage, Site }
import ./geometry { Point, point_spacing, steps_between }
import ./ground { Ground }
import ./ring { hectares_in }

// A piece of a catchment or a hole in it is ignored if it has fewer hectares than this.
const speck = 0.1

// The divide runs from the site, round its catchment and back, with a point at least every 5 m.
// There's none unless the catchment is one piece without holes.
pub fn divide_of(drainage: Drainage, site: Site) -> List<Point>? {
  claim if result is some(divide) {
    divide.size >= 1 and identical(divide[0], site.place(drainage.land))
  }

  (ground, place) = (drainage.land.ground, site.place(drainage.land))
  edge = try only_edge(ground, (column, row) => site.gathers(drainage.meeting(column, row)))

  // The edge crosses the stream between two posts, and the site stands in for its point there.
  nearest = try List.filled_by(edge.size, i => i).min_by(i => edge[i].distance(place))
  var divide: List<Point> = [place]
  for corner in edge[nearest + 1..] + edge[..nearest] + [place] {
    divide.append(steps_between(divide[divide.size - 1], corner, point_spacing))
  }

  divide
}

// If the posts stood up as a plateau, their edge would be its contour. That has a ring for each
// piece and each hole.
fn only_edge(ground: Ground, is_inside: fn(Int, Int) -> Bool) -> List<Point>? {
  plateau = ground.with_heights((column, row) => if is_inside(column, row) { 15.0 } else { 5.0 })
  rings = contours_of(plateau).flat_map(contour => contour.rings)
  [edge] = rings.filter(ring => hectares_in(ground, ring) >= speck) else return none
  edge
}
