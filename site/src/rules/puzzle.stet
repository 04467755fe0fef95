// What a map asks: where a drop runs, or what ground drains to a culvert.
import ./culvert { Culvert }
import ./drainage { site_at }
import ./geometry { Point }
import ./land { Land }
import ./question { Question }

pub type Puzzle = drop(Question) | culvert(Culvert)

pub fn Puzzle.land(self) -> read Land {
  match self {
    :drop(question) => question.land
    :culvert(culvert) => culvert.land()
  }
}

// The place that's marked on the map, where her line starts.
pub fn Puzzle.start(self) -> Point {
  match self {
    :drop(question) => question.drop
    :culvert(culvert) => culvert.place()
  }
}

// Whether the map has a culvert, and the trickle ends in its stream, at the culvert or above it.
pub fn Puzzle.drains_to_culvert(self, trickle: [Point]) -> Bool {
  self is :culvert(culvert)
    and trickle.last() is some(end)
    and culvert.site.gathers(site_at(culvert.land(), end))
}
