// The verdict, in words beside the map and in lines on it.
import icons { Icon }
import ../drill
import ../rules/geometry { Point }
import ../rules/judge { WrongTurn, misread_saddle, wrong_stretch }
import ../rules/landforms { Saddle }
import ../rules/question { Question }
import ../rules/verdict { Answer, Verdict }
import ../rules/wording
import ./side_view { SideView }
import ./svg

pub view Outcome(answer: Answer) {
  is_right = answer.misread() is none

  <h2 class={if is_right { "success" } else { "danger" }} tabindex="-1" autofocus>
    {wording.heading(answer)}
  </h2>
  if answer is :drop(question, verdict) { <PathReport question={question} verdict={verdict}/> }
  <div class="onward">
    <button class="primary" on.click={drill.next_map()}>
      "Next map"<Icon name={icons.arrow_right}/>
    </button>
    <small class="muted forecast">{wording.forecast(drill.progress, not is_right)}</small>
  </div>
}

view PathReport(question: Question, verdict: Verdict) {
  if wording.finding(question, verdict) is some(finding) {
    <p class="finding">"{finding} The arrow points downhill."</p>
  }
  if verdict.wrong_turn is some(turn) { <p class="advice">{wording.advice(turn.fault)}</p> }
  <SideView question={question} verdict={verdict}/>
  <p class="journey">{wording.journey(question)}</p>
}

pub view OutcomeLines(answer: Answer) {
  if answer is :drop(question, verdict) { <PathLines question={question} verdict={verdict}/> }
}

view PathLines(question: Question, verdict: Verdict) {
  // Her line's casing goes under the water's path, which it would otherwise hide.
  if verdict.wrong_turn is some(turn) {
    <polyline class="unjudged-casing" points={svg.points(verdict.line[turn.at..])}/>
  } else {
    <polyline class="judged" points={svg.points(verdict.line)}/>
  }
  <polyline class="runoff-casing" points={svg.points(question.path)} pathLength="1"/>
  <polyline class="runoff" points={svg.points(question.path)} pathLength="1"/>
  if verdict.wrong_turn is some(turn) {
    <WrongLine question={question} line={verdict.line} turn={turn}/>
  }
}

// What follows the wrong turn is dashed, since it wasn't judged.
view WrongLine(question: Question, line: [Point], turn: WrongTurn) {
  place = line[turn.at]
  downhill = question.land.ground.fall_at(place).angle().to_degrees()

  if misread_saddle(question, line, turn) is some(saddle) { <SaddleMark saddle={saddle}/> }
  <polyline class="unjudged" points={svg.points(line[turn.at..])}/>
  <polyline class="judged" points={svg.points(line[..turn.at + 1])}/>
  <polyline class="wrong" points={svg.points(wrong_stretch(question, line, turn))}/>
  <g class="wrong-turn" transform="{svg.moved_to(place)} rotate({downhill.round()})">
    <circle r="21"/>
    <path d="M21,0H62M50,-10L62,0L50,10"/>
  </g>
}

view SaddleMark(saddle: Saddle) {
  along_divide = saddle.spill.across() * 70.0

  <polyline
    class="saddle"
    points={svg.points([saddle.place - along_divide, saddle.place + along_divide])}
  />
}
