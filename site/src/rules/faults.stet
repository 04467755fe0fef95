// What counts as a wrong turn in a drop's line. Each rule here looks at the tip of a line that's
// been drawn so far, and so can't be swayed by anything that's drawn later.
import ./geometry { Point }
import ./ground { Ground }
import ./landforms { Landform, Saddle, followed }
import ./question { Question, leeway_at, stray_limit }

pub table DropFault | landform: Landform {
  climbs_hill       | :hill
  climbs_valley     | :valley
  climbs_out        | :valley
  climbs_ridge      | :ridge
  follows_ridge     | :ridge
  crosses_saddle    | :saddle
  leaves_valley     | :valley
  cuts_across       | :hill
}

// A line may rise by half a contour interval, since a hand shakes and the contours show no less.
const forgiven_climb = 5.0

// Once a line has strayed anyway, this much of a rise is the reason.
const telling_climb = 2.0

// A wrong turn within this many meters of a saddle or a summit may be a misreading of it.
const saddle_reach = 130.0
const summit_reach = 150.0

// These are the cosines of angles to a line's direction. It's aimed at a saddle if it points within
// about 45° of it. Any drift toward the far side counts, up to about 73° from straight over, but a
// line that runs along the divide takes neither side.
const aimed_cosine = 0.7
const drifting_cosine = 0.3

// Within this many meters of a saddle, a line is on it, and needn't be aimed at its middle.
const saddle_radius = 50.0

// A line's direction is taken over this many meters, which is more than a wobble.
const stride = 30.0

// What the rules ask of a line's point: that it's at most 5 m above any point so far, has strayed
// no further than the limit, and isn't in a wrong stream. This is kept apart from the code that
// judges.
pub spec fn is_good_at(question: Question, line: [Point], at: Int) -> Bool {
  require 0 <= at < line.size

  (land, point) = (question.land, line[at])
  has_not_strayed = any water in question.path {
    point.distance(water) <= stray_limit(question.drop, point)
  }

  has_not_climbed(question, line, at)
    and has_not_strayed
    and (land.stream_at(point) is none or land.stream_at(point) == question.stream)
}

pub spec fn has_not_climbed(question: Question, line: [Point], at: Int) -> Bool {
  require 0 <= at < line.size

  ground = question.land.ground
  every earlier in 0..at + 1 {
    ground.height_at(line[at]) - ground.height_at(line[earlier]) <= 5.0
  }
}

// What's wrong with the line at its last point, if anything.
pub fn fault_at_tip(question: Question, line: [Point]) -> DropFault? {
  require line.size >= 1
  claim (result is none) == is_good_at(question, line, line.size - 1)

  if is_sound(question, line) { none } else { diagnose(question, line) }
}

// The line's tip hasn't climbed, is near the model path, and isn't in a wrong stream.
fn is_sound(question: Question, line: [Point]) -> Bool {
  require line.size >= 1

  tip = line[line.size - 1]
  ground = question.land.ground
  leeway = leeway_at(question.drop, tip)
  line.all(earlier => ground.height_at(tip) - ground.height_at(earlier) <= forgiven_climb)
    and question.path.any(water => tip.distance(water) <= leeway)
    and (question.land.stream_at(tip) else question.stream) == question.stream
}

// How far the line's last point is above its lowest.
pub fn climb_at_tip(ground: Ground, line: [Point]) -> F64 {
  require line.size >= 1

  heights = line.map(point => ground.height_at(point))
  heights[heights.size - 1] - (heights.min() else panic("the line has a point"))
}

// The name of a wrong turn and the words about it both go by this, so they can't disagree.
pub fn has_risen(ground: Ground, line: [Point]) -> Bool {
  require line.size >= 1

  climb_at_tip(ground, line) >= telling_climb
}

fn diagnose(question: Question, line: [Point]) -> DropFault {
  require line.size >= 1

  // Unless a saddle is to blame, it's called a climb exactly if the line has risen 2 m.
  claim if result != :crosses_saddle {
    (result is not (:follows_ridge | :leaves_valley | :cuts_across))
      == (climb_at_tip(question.land.ground, line) >= 2.0)
  }

  if saddle_taken(question, line) is not none { return :crosses_saddle }
  ground = question.land.ground
  tip = line[line.size - 1]
  has_climbed = has_risen(ground, line)

  // Near a summit the ground falls away on both sides of any line, but that isn't a ridge.
  from_summit = tip.distance_to_any(question.land.summits)
  if has_climbed and from_summit < summit_reach { return :climbs_hill }
  if from_summit < summit_reach / 2.0 { return :cuts_across }

  following = followed(ground, tip, direction_at_tip(line))
  name_fault(has_climbed, following, left_behind(question, line))
}

pub fn direction_at_tip(line: [Point]) -> Point {
  require line.size >= 1

  tip = line[line.size - 1]
  behind = line.last_where(point => point.distance(tip) >= stride) else line[0]
  (tip - behind).unit()
}

table name_fault(has_climbed: Bool, following: Landform, left: Landform) -> DropFault {
  true  | :ridge  | _       => :climbs_ridge
  true  | :valley | _       => :climbs_valley
  false | :ridge  | _       => :follows_ridge
  true  | _       | :valley => :climbs_out
  false | _       | :valley => :leaves_valley
  true  | _       | _       => :climbs_hill
  false | _       | _       => :cuts_across
}

// The saddle that the line's tip is taking the wrong way, if there is one.
pub fn saddle_taken(question: Question, line: [Point]) -> Saddle? {
  require line.size >= 1

  ground = question.land.ground
  (tip, direction) = (line[line.size - 1], direction_at_tip(line))
  has_climbed = has_risen(ground, line)
  question.land.saddles.first_where(saddle => {
    // A line that has climbed above a saddle is going up the hill beside it.
    is_above = ground.height_at(tip) > ground.height_at(saddle.place) + telling_climb
    is_nearer = tip.distance(saddle.place) < question.drop.distance(saddle.place)
    not (has_climbed and is_above)
      and heads_over(saddle, question.path, tip, direction)
      and (is_nearer or saddle.is_crossed_by(line))
  })
}

// Whether the line is making for the side of the saddle that the water doesn't take.
fn heads_over(saddle: Saddle, water: [Point], tip: Point, direction: Point) -> Bool {
  if tip.distance(saddle.place) > saddle_reach { return false }
  exit = water.last_where(point => point.distance(saddle.place) <= saddle_reach) else return false
  wrong_way = saddle.spill * -saddle.side_of(exit).sign()
  is_over = (tip - saddle.place).dot(wrong_way) > 0.0
  is_aimed_at_it = direction.dot((saddle.place - tip).unit()) > aimed_cosine
  is_on_it = tip.distance(saddle.place) < saddle_radius
  direction.dot(wrong_way) > drifting_cosine and (is_over or is_aimed_at_it or is_on_it)
}

// The position in the line of its last point that's still on the model path.
pub fn parting(question: Question, line: [Point]) -> Size {
  line.find_last_where(point => point.distance_to_any(question.path) <= stride / 2.0) else 0
}

// The landform that the water was following where the line parted from it.
fn left_behind(question: Question, line: [Point]) -> Landform {
  parted = line[parting(question, line)]
  water = question.path.min_by(point => point.distance(parted)) else question.drop
  followed(question.land.ground, water, question.land.ground.fall_at(water).unit())
}
