// The verdict, in words beside the map and in lines on it.
import ../rules/culvert { Culvert }
import ../rules/geometry { Point }
import ../rules/judge { DropWrongTurn, misread_saddle, wrong_stretch }
import ../rules/landforms { Saddle }
import ../rules/question { Question }
import ../rules/smoothing { smoothed }
import ../rules/verdict { DropVerdict, OutlineVerdict, Verdict }
import ../rules/wording
import ./side_view { SideView }
import ./svg

pub view VerdictReport(verdict: Verdict) {
  is_right = verdict.misread() is none

  <h2 class={if is_right { "success" } else { "danger" }} tabindex="-1" autofocus>
    {wording.headline(verdict)}
  </h2>
  match verdict {
    :drop(question, drop_verdict) => <DropReport question={question} verdict={drop_verdict}/>
    :culvert(culvert, outline_verdict) => {
      <OutlineReport culvert={culvert} verdict={outline_verdict}/>
    }
  }
}

view DropReport(question: Question, verdict: DropVerdict) {
  if wording.drop_finding(question, verdict) is some(finding) {
    <p class="finding">"{finding} The arrow points downhill."</p>
  }
  if verdict.wrong_turn is some(turn) { <p class="advice">{wording.drop_advice(turn.fault)}</p> }
  <SideView question={question} verdict={verdict}/>
  <p class="journey">{wording.journey(question)}</p>
}

view OutlineReport(culvert: Culvert, verdict: OutlineVerdict) {
  if wording.outline_finding(culvert, verdict) is some(finding) {
    <p class="finding">{finding}</p>
  }
  if verdict.wrong_turn is some(turn) { <p class="advice">{wording.outline_advice(turn)}</p> }
  <p class="areas">{wording.areas(culvert, verdict)}</p>
}

pub view VerdictLines(verdict: Verdict) {
  match verdict {
    :drop(question, drop_verdict) => <DropLines question={question} verdict={drop_verdict}/>
    :culvert(_, outline_verdict) => <OutlineLines verdict={outline_verdict}/>
  }
}

view DropLines(question: Question, verdict: DropVerdict) {
  // Her line's casing goes under the water's path, which it would otherwise hide.
  if verdict.wrong_turn is some(turn) {
    <polyline class="unjudged-casing" points={svg.points(verdict.line[turn.at..])}/>
  } else {
    <polyline class="judged" points={svg.points(verdict.line)}/>
  }
  <Runoff path={question.path}/>
  if verdict.wrong_turn is some(turn) {
    <WrongDropLine question={question} line={verdict.line} turn={turn}/>
  }
}

view Runoff(path: [Point]) {
  <polyline class="runoff-casing" points={svg.points(path)} pathLength="1"/>
  <polyline class="runoff" points={svg.points(path)} pathLength="1"/>
}

// What follows the wrong turn is dashed, since it wasn't judged.
view WrongDropLine(question: Question, line: [Point], turn: DropWrongTurn) {
  place = line[turn.at]
  downhill = question.land.ground.fall_at(place).angle().to_degrees()

  if misread_saddle(question, line, turn) is some(saddle) { <SaddleMark saddle={saddle}/> }
  <polyline class="unjudged" points={svg.points(line[turn.at..])}/>
  <polyline class="judged" points={svg.points(line[..turn.at + 1])}/>
  <polyline class="wrong" points={svg.points(wrong_stretch(question, line, turn))}/>
  <g class="wrong-turn" transform="{svg.moved_to(place)} rotate({downhill.round()})">
    <circle r="21"/>
    <path d="M21,0H62M50,-10L62,0L50,10"/>
  </g>
}

view SaddleMark(saddle: Saddle) {
  <polyline class="saddle" points={svg.points(saddle.dashes())}/>
}

pub view Tint(culvert: Culvert) {
  <polygon class="tint" points={svg.points(smoothed(culvert.divide))}/>
}

// These lie under the lettering, since a divide runs right over the summits' marks.
pub view CatchmentLines(culvert: Culvert, verdict: OutlineVerdict) {
  divide = svg.points(smoothed(culvert.divide))

  if verdict.wrong_turn is some(turn) {
    <polyline class="unjudged-casing" points={svg.points(verdict.line[turn.at..])}/>
  }
  <polyline class="divide-casing" points={divide}/>
  <polyline class="divide" points={divide}/>
  if verdict.wrong_turn is some(turn) and turn.fault != :stops_short {
    <Runoff path={culvert.rain_from(verdict.line[turn.at])}/>
  }
}

view OutlineLines(verdict: OutlineVerdict) {
  line = verdict.line

  if verdict.wrong_turn is some(turn) {
    <polyline class="unjudged" points={svg.points(line[turn.at..])}/>
    <polyline class="judged" points={svg.points(line[..turn.at + 1])}/>
    <g class="wrong-turn" transform={svg.moved_to(line[turn.at])}><circle r="21"/></g>
  } else {
    <polyline class="judged" points={svg.points(line)}/>
  }
}
