// Looks for a fair culvert on a land. Following the rain from every post is slow, so a sparse
// sample of it first shows whether there's likely to be one, and where.
import random { Rng }
import ./culvert {
  Culvert, ask_culvert, comes_near, edge_margin, is_well_placed, least_hectares, slack,
}
import ./drainage { Drainage, Site, meeting_from }
import ./geometry { Point }
import ./ground { post_position }
import ./land { Land }
import ./landforms { Landform }
import ./lettering { name_place }

// The samples are 40 m apart.
const posts_per_sample = 4
const hectares_per_sample = 0.16

// A catchment grows a little over any 30 m of its stream. If it grows by more than this factor, a
// side valley probably joins there, and the neighboring divides wouldn't pass.
const most_growth = 1.12

// The samples lie inside the divide, so one may be as far as their spacing from a landform on it.
const sample_reach = 40.0

// A stream's name would hide a culvert that's nearer to it than this.
const name_room = 120.0

data Sample { place: Point, meeting: Site? }

pub fn place_culvert(edit rng: Rng, land: Land, focus: Landform) -> Culvert? {
  claim if result is some(culvert) {
    identical(culvert.land(), land) and is_well_placed(culvert, focus)
  }

  var sites = likely_sites(land, focus)
  if sites.is_empty() { return none }
  rng.shuffle(edit sites)
  drainage = Drainage(land)
  for site in sites {
    if ask_culvert(drainage, site, focus) is some(culvert) { return culvert }
  }

  none
}

fn likely_sites(land: Land, focus: Landform) -> List<Site> {
  samples = samples_of(
    land,
    (column, row) => column % posts_per_sample == 0 and row % posts_per_sample == 0,
  )

  // A thin tongue of a catchment can reach the margin between two samples, so all of that is tried.
  margin = samples_of(
    land,
    (column, row) => land.ground.depth_inside(post_position(column, row)) == edge_margin,
  )
  var sites = List<Site>()
  for course in land.courses {
    name = name_place(land.ground, course)
    for at in 2 * slack..course.path.size - slack by slack {
      site = Site { stream: course.stream, at }
      if not gathered(margin, Site { ..site, at: at + slack }).is_empty() { break }
      is_in_view = course.path[at].distance(name) > name_room
      if is_in_view and looks_fair(land, samples, site, focus) { sites.push(site) }
    }
  }

  sites
}

fn samples_of(land: Land, is_wanted: fn(Int, Int) -> Bool) -> List<Sample> {
  var samples = List<Sample>()
  for row in 0..land.ground.rows {
    for column in 0..land.ground.columns {
      if not is_wanted(column, row) { continue }
      place = post_position(column, row)
      samples.push(Sample { place, meeting: meeting_from(land, place) })
    }
  }

  samples
}

fn gathered(samples: [Sample], site: Site) -> List<Point> {
  samples.filter(sample => site.gathers(sample.meeting)).map(sample => sample.place)
}

// This only guesses, to save time. `ask_culvert` decides.
fn looks_fair(land: Land, samples: [Sample], site: Site, focus: Landform) -> Bool {
  above = gathered(samples, Site { ..site, at: site.at - slack })
  below = gathered(samples, Site { ..site, at: site.at + slack })
  F64(above.size) * hectares_per_sample >= least_hectares
    and F64(below.size) <= most_growth * F64(above.size)
    and comes_near(land, above, focus, sample_reach)
}
