// What the page says about an attempt, and about her progress.
import ./culvert { Culvert }
import ./drainage { meeting_from }
import ./faults { DropFault, climb_at_tip, has_risen }
import ./geometry { Point, length_of }
import ./ground { Ground }
import ./landforms { Landform }
import ./outline { OutlineFault, OutlineWrongTurn }
import ./progress { Progress, Skill, shading_percent }
import ./question { Question }
import ./refusal { Refusal }
import ./ring { hectares_in }
import ./verdict { DropVerdict, OutlineVerdict, Verdict }

table drop_fault_phrase(fault: DropFault) -> Str {
  :climbs_hill    => "climbs a hillside"
  :climbs_valley  => "climbs up a valley"
  :climbs_out     => "climbs out of a valley"
  :climbs_ridge   => "climbs up a ridge"
  :follows_ridge  => "follows a ridge"
  :crosses_saddle => "takes a saddle the wrong way"
  :leaves_valley  => "leaves the valley floor"
  :cuts_across    => "cuts across the slope"
}

pub table drop_advice(fault: DropFault) -> Str {
  :climbs_hill    => "Find two numbered contours, or a summit, to see which way is down."
  :climbs_valley  => "In a valley the contours make Vs that point uphill. Water leaves by the open end."
  :climbs_out     => drop_advice(:climbs_valley)
  :climbs_ridge   => "A ridge can look like a valley, but its bends point downhill. Check the numbers."
  :follows_ridge  => "The ground falls away on both sides there, so water slides off to the nearer one."
  :crosses_saddle => "A saddle is a dip in a divide, dashed here in purple. Water keeps to its own side."
  :leaves_valley  => "Once water is in a valley it stays there, passing through the point of each V."
  :cuts_across    => "Water takes the steepest way down, which crosses every contour at a right angle."
}

table outline_fault_phrase(fault: OutlineFault) -> Str {
  :leaves_out  => "leaves out ground that drains here"
  :takes_in    => "takes in ground that drains elsewhere"
  :stops_short => "doesn't go all the way round"
}

pub fn headline(verdict: Verdict) -> Text {
  match verdict {
    :drop(_, drop_verdict) => drop_headline(drop_verdict)
    :culvert(_, outline_verdict) => outline_headline(outline_verdict)
  }
}

fn drop_headline(verdict: DropVerdict) -> Text {
  turn = verdict.wrong_turn else return "That's where the water runs"
  match verdict.task {
    :draw => "Your line {drop_fault_phrase(turn.fault)}"
    :pick => "It doesn't reach {verdict.reached.title}"
  }
}

fn outline_headline(verdict: OutlineVerdict) -> Text {
  turn = verdict.wrong_turn else return "That's the ground that drains here"
  "Your outline {outline_fault_phrase(turn.fault)}"
}

// Where her answer for a drop first went wrong, if it did.
pub fn drop_finding(question: Question, verdict: DropVerdict) -> Text? {
  turn = try verdict.wrong_turn
  so_far = verdict.line[..turn.at + 1]
  ground = question.land.ground
  climb = climb_at_tip(ground, so_far)
  risen = if has_risen(ground, so_far) { ", where it has risen {climb.to_fixed(0)} m" } else { "" }
  place = "at the red ring, {length_of(so_far).to_fixed(0)} m along{risen}"
  match verdict.task {
    :draw => "Its first wrong turn is {place}."
    :pick => "Even the easiest way there {drop_fault_phrase(turn.fault)} {place}."
  }
}

pub fn journey(question: Question) -> Text {
  ground = question.land.ground
  bank = question.path[question.path.size - 1]

  // The heights are rounded first, so that the fall agrees with those on the chart.
  fall = ground.height_at(question.drop).round() - ground.height_at(bank).round()
  run = length_of(question.path)
  "The drop runs {run.to_fixed(0)} m to {question.stream.title}, and falls {fall.to_fixed(0)} m."
}

// Why no drop fell where she chose.
pub fn refusal(reason: Refusal) -> Text {
  match reason {
    :in_stream(stream) => "That's in {stream.title}, so choose dry ground."
    :runs_off => "Rain from there runs off the map before it reaches a stream."
    :too_flat => "Rain from around there reaches ground that's too flat to judge."
    :near_edge => "That's too close to the edge of the map to judge."
    :near_divide =>
      "That's too close to a divide to judge, since the rain around it runs different ways."
  }
}

// Where the outline first went wrong, if it did.
pub fn outline_finding(culvert: Culvert, verdict: OutlineVerdict) -> Text? {
  turn = try verdict.wrong_turn
  if turn.fault == :stops_short {
    return "It closed at the red ring, with ground still left out."
  }

  along = length_of(verdict.line[..turn.at + 1])
  rain = "Rain from there, drawn in blue, {fate_of_rain(culvert, verdict.line[turn.at])}."
  "Its first wrong turn is at the red ring, {along.to_fixed(0)} m along. {rain}"
}

fn fate_of_rain(culvert: Culvert, place: Point) -> Text {
  meeting = meeting_from(culvert.land(), place) else return "runs off the map"
  if meeting.stream != culvert.site.stream { return "runs to {meeting.stream.title}" }
  side = if culvert.site.gathers(meeting) { "above" } else { "below" }
  "meets {meeting.stream.title} {side} the culvert"
}

pub fn outline_advice(turn: OutlineWrongTurn) -> Str {
  if turn.fault == :stops_short {
    return "Follow the divide round the head of the stream, and come back down its other side."
  }

  divide_advice(turn.landform)
}

table divide_advice(landform: Landform) -> Str {
  :hill   => "A divide runs over a summit, and leaves it by the ridge that keeps your stream on one side."
  :valley => "A divide never follows a valley, so keep off the Vs that point uphill."
  :ridge  => "Keep to the crest, through the bends that point downhill and square to each contour."
  :saddle => "A divide crosses a saddle from one top to the other, and never turns down its sides."
}

pub fn areas(culvert: Culvert, verdict: OutlineVerdict) -> Text {
  ground = culvert.land().ground
  (hers, drained) = (hectares(ground, verdict.line), hectares(ground, culvert.divide))
  "Your outline encloses {hers}. The tinted catchment covers {drained}, inside its purple divide."
}

fn hectares(ground: Ground, ring: [Point]) -> Text {
  whole = hectares_in(ground, ring).round().to_int() else panic("an area is a number")
  whole.with_noun("hectare", "hectares")
}

pub table title(landform: Landform) -> Str {
  :hill   => "Hills"
  :valley => "Valleys"
  :ridge  => "Ridges"
  :saddle => "Saddles"
}

pub fn standing(skill: Skill) -> Text {
  percent = shading_percent(skill.level)
  shading = if percent == 0 { "No shading" } else { "Shading {percent}%" }
  if skill.times_misread == 0 { shading } else { "{shading} · {skill.times_misread} misread" }
}

// What the next map will be like.
pub fn forecast(progress: Progress, was_misread: Bool) -> Text {
  landforms = title(progress.focus).lower_ascii()
  percent = progress.shading(progress.focus)
  shading = if percent == 0 { "no shading" } else { "{percent}% shading" }
  if was_misread {
    "More {landforms} next, with {shading}"
  } else {
    "On to {landforms}, with {shading}"
  }
}

pub table description(landform: Landform) -> Str {
  :hill   => "Closed rings, with the highest in the middle. Water runs outward, square to each one."
  :valley => "Vs that point uphill. Water gathers from both sides, and runs down through their points."
  :ridge  => "Rounded bends that point downhill. Water won't stay on the crest, and slides off one side."
  :saddle => "An hourglass between two tops. Water turns away down whichever side it's already on."
}
