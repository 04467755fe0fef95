// A culvert that is fair to ask about. The page can only ask a Culvert, and this file is the only
// one that can make one.
import ./divide { divide_of }
import ./drainage { Drainage, Site, site_at }
import ./geometry { Point, is_in_range }
import ./land { Land }
import ./landforms { Landform }
import ./outline { closes_at, is_closed_at, is_good_outline, outline_wrong_turn }
import ./ring { hectares_in }
import ./storm { trickle_from }

pub const least_hectares = 10.0
pub const edge_margin = 30.0

// A course has a point every 5 m, so this many make 15 m.
pub const slack = 3

// The divide has to come this near to the summit or the saddle that its map is about.
const focus_reach = 30.0

pub type Culvert {
  pub readonly drainage: Drainage,
  pub readonly site: Site,
  // This starts and ends at the culvert.
  pub readonly divide: List<Point>,
}
  // The divide is that of the land's own rain, and so comes from the same heights as its contours.
  claim identical(divide_of(@drainage, @site), some(@divide))
  claim @divide.size >= 1 and is_in_range(@divide[0])
  claim is_roomy(@drainage.land, @divide)
  claim passes_either_way(@drainage.land, @divide, @divide)

pub fn Culvert.land(self) -> read Land { @drainage.land }
pub fn Culvert.place(self) -> Point { @divide[0] }

// The way that rain runs from a point. It goes on down its stream, to the culvert if that's below
// it and otherwise for 60 m, so there's something to see even if it fell in the stream.
pub fn Culvert.rain_from(self, point: Point) -> List<Point> {
  (_, trickle) = trickle_from(@land(), point)
  meeting = site_at(@land(), trickle[trickle.size - 1]) else return trickle
  course = meeting.course(@land())
  end = if @site.gathers(meeting) { @site.at } else { min(meeting.at + 12, course.size - 1) }
  trickle + course[meeting.at..end + 1]
}

spec fn is_roomy(land: Land, divide: [Point]) -> Bool {
  hectares_in(land.ground, divide) >= 10.0
    and every point in divide { land.ground.depth_inside(point) >= 30.0 }
}

// A line that's drawn along the tracing closes, and is a good outline where it first does.
spec fn passes_as_outline(land: Land, divide: [Point], tracing: [Point]) -> Bool {
  require divide.size >= 1

  any end in 0..tracing.size {
    closes_at(divide[0], tracing, end)
      and (every at in 0..end { not closes_at(divide[0], tracing, at) })
      and is_good_outline(land.ground, divide, tracing[..end + 1])
  }
}

spec fn passes_either_way(land: Land, divide: [Point], tracing: [Point]) -> Bool {
  require divide.size >= 1

  passes_as_outline(land, divide, tracing) and passes_as_outline(land, divide, tracing.reversed())
}

// So do the divides of the sites that are three of the stream's points above and below.
spec fn has_neighbors_that_pass(drainage: Drainage, site: Site, divide: [Point]) -> Bool {
  require divide.size >= 1

  3 <= site.at < site.course(drainage.land).size - 3
    and divide_of(drainage, Site { ..site, at: site.at - 3 }) is some(above)
    and divide_of(drainage, Site { ..site, at: site.at + 3 }) is some(below)
    and passes_either_way(drainage.land, divide, above)
    and passes_either_way(drainage.land, divide, below)
}

spec fn passes_the_focus(land: Land, divide: [Point], focus: Landform) -> Bool {
  any point in divide {
    match focus {
      :hill => any summit in land.summits { point.distance(summit) <= 30.0 }
      :saddle => any saddle in land.saddles { point.distance(saddle.place) <= 30.0 }
      else => true
    }
  }
}

// What's asked of a culvert beyond its type's claims, which can't hold the one on its neighbors:
// the prover gives up on a type that reverses a list that it works out.
pub spec fn is_well_placed(culvert: Culvert, focus: Landform) -> Bool {
  passes_the_focus(culvert.drainage.land, culvert.divide, focus)
    and has_neighbors_that_pass(culvert.drainage, culvert.site, culvert.divide)
}

// Returns none unless a culvert at the site is fair on a map with that focus.
pub fn ask_culvert(drainage: Drainage, site: Site, focus: Landform) -> Culvert? {
  claim if result is some(culvert) {
    identical(culvert.drainage, drainage)
      and culvert.site == site
      and is_well_placed(culvert, focus)
  }

  // A culvert is refused for no other reason.
  claim (result is not none)
    == (divide_of(drainage, site) is some(edge)
      and is_roomy(drainage.land, edge)
      and passes_the_focus(drainage.land, edge, focus)
      and passes_either_way(drainage.land, edge, edge)
      and has_neighbors_that_pass(drainage, site, edge))

  land = drainage.land
  divide = try divide_of(drainage, site)
  is_fair = hectares_in(land.ground, divide) >= least_hectares
    and divide.all(point => land.ground.depth_inside(point) >= edge_margin)
    and comes_near(land, divide, focus, focus_reach)
    and neighbors_agree(drainage, site, divide)
    and can_be_traced(land, divide, divide)

  if is_fair { Culvert { drainage, site, divide } } else { none }
}

// Ridges and valleys are everywhere, so any point is near those.
pub fn comes_near(land: Land, points: [Point], focus: Landform, reach: F64) -> Bool {
  points.any(point => match focus {
    :hill => land.summits.any(summit => point.distance(summit) <= reach)
    :saddle => land.saddles.any(saddle => point.distance(saddle.place) <= reach)
    :ridge | :valley => true
  })
}

// She can't tell from the contours on which side of the culvert a valley joins, if it's very close.
fn neighbors_agree(drainage: Drainage, site: Site, divide: [Point]) -> Bool {
  require divide.size >= 1
  claim result == has_neighbors_that_pass(drainage, site, divide)

  if not (slack <= site.at < site.course(drainage.land).size - slack) { return false }
  above = divide_of(drainage, Site { ..site, at: site.at - slack }) else return false
  below = divide_of(drainage, Site { ..site, at: site.at + slack }) else return false
  can_be_traced(drainage.land, divide, above) and can_be_traced(drainage.land, divide, below)
}

fn can_be_traced(land: Land, divide: [Point], tracing: [Point]) -> Bool {
  require divide.size >= 1
  claim result == passes_either_way(land, divide, tracing)

  would_pass(land, divide, tracing) and would_pass(land, divide, tracing.reversed())
}

fn would_pass(land: Land, divide: [Point], tracing: [Point]) -> Bool {
  require divide.size >= 1
  claim result == passes_as_outline(land, divide, tracing)

  for end in 0..tracing.size {
    if is_closed_at(divide[0], tracing, end) {
      return outline_wrong_turn(land, divide, tracing[..end + 1]) is none
    }
  }

  false
}
