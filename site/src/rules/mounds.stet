// Hills, ridges and saddles, which are heaped on the ground between the valleys.
import random { Rng }
import ./chance { between, somewhere }
import ./geometry { Point }
import ./ground { Ground }
import ./landforms { spill_at, summits_of }
import ./valleys { Valleys }

// A rounded heap along a line, which fades to nothing at `radius`. A negative height is a notch.
data Mound { from: Point, to: Point, radius: F64, height: F64 }

fn Mound.height_at(self, point: Point) -> F64 {
  away = point.distance(@from.toward(@to, point.share_along(@from, @to))) / @radius
  if away >= 1.0 { 0.0 } else { @height * (1.0 - away * away) * (1.0 - away * away) }
}

pub type Mounds { valleys: Valleys, base: Ground, mounds: List<Mound> = [] }

pub fn Mounds.new(take valleys: Valleys, take base: Ground) -> Mounds { Mounds { valleys, base } }

// Mounds that overlap don't pile up, and they all fade toward the valleys, so as not to dam them.
pub fn Mounds.height_at(self, point: Point) -> F64 {
  var heap = 0.0, notch = 0.0
  for mound in @mounds {
    height = mound.height_at(point)
    (heap, notch) = (max(heap, height), min(notch, height))
  }

  room = min(1.0, @valleys.distance_from(point) / 150.0)
  @valleys.height_at(point) + (heap + notch) * room * room * (3.0 - 2.0 * room)
}

pub fn Mounds.add_hill(edit self, edit rng: Rng) {
  // On a summit that's already there, it wouldn't be one more hill.
  top = @roomiest(@sites(edit rng), avoided: summits_of(@base))
  radius = between(edit rng, 140, 180)
  to = top + Point(between(edit rng, -25, 25), 15)
  @mounds.push(Mound { from: top, to, radius, height: radius * 0.32 })
}

// A spur, which runs down a steep slope from high ground toward a valley.
pub fn Mounds.add_ridge(edit self, edit rng: Rng) {
  middle = @roomiest(@sites(edit rng).sorted_by(site => -@base.fall_at(site).length())[..10])
  downhill = @base.fall_at(middle).unit()
  toe = middle + downhill * (@valleys.distance_from(middle) - 80.0).clamp(0.0, 260.0)
  height = between(edit rng, 21, 26)
  @mounds.push(Mound { from: @climb_from(middle), to: toe, radius: 105, height })
}

// Two knolls on a crest, with a notch between them.
pub fn Mounds.add_saddle(edit self, edit rng: Rng) {
  place = @roomiest(@sites(edit rng).map(site => @climb_from(site)))
  spill = spill_at(@base, place)
  notch = spill * 90.0
  @mounds.push(Mound { from: place - notch, to: place + notch, radius: 110, height: -7 })
  for side in [-1.0, 1.0] {
    top = place + spill.across() * side * between(edit rng, 125, 145)
    @mounds.push(Mound { from: top, to: top, radius: 150, height: between(edit rng, 24, 34) })
  }
}

fn Mounds.sites(self, edit rng: Rng) -> List<Point> {
  List.filled_by(24, _ => somewhere(edit rng, @base.corner(), 160))
}

// The site that's furthest from the valleys, the other mounds and the edge of the map.
fn Mounds.roomiest(self, sites: [Point], avoided: [Point] = []) -> Point {
  taken = @mounds.map(mound => mound.from.toward(mound.to, 0.5)) + avoided
  roomiest = sites.max_by(site => {
    room = min(@valleys.distance_from(site), 0.8 * site.distance_to_any(taken))
    min(room, 1.3 * @base.depth_inside(site))
  })

  roomiest else panic("there are always sites")
}

// Walks a short way uphill, which usually ends on a crest.
fn Mounds.climb_from(self, start: Point) -> Point {
  var place = start
  for _ in 0..18 { place -= @base.fall_at(place).unit() * 10.0 }
  place
}
