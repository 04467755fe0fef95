// A chart of height against distance, in which a climb is plain to see.
import ../rules/geometry { Point }
import ../rules/profile { profile_of }
import ../rules/question { Question }
import ../rules/verdict { DropVerdict }
import ./svg

const chart = Point(265, 66)

pub view SideView(question: Question, verdict: DropVerdict) {
  profile = profile_of(question, verdict, chart)
  below = chart.y + 17.0

  <svg class="side-view" viewBox="-46 -8 318 96" role="img" aria-label="Height along the way">
    <path class="axes" d="M0,-4V{chart.y + 3.0}H{chart.x}"/>
    <text class="figure" x="-7" y="4">"{profile.highest.to_fixed(0)} m"</text>
    <text class="figure" x="-7" y={chart.y + 4.0}>"{profile.lowest.to_fixed(0)} m"</text>
    <text class="figure" x={chart.x} y={below}>"{profile.length.to_fixed(0)} m along"</text>
    <polyline class="water" points={svg.points(profile.water)}/>
    <text class="water" x="0" y={below}>"— Water"</text>
    if not profile.line.is_empty() {
      <polyline class="hers" points={svg.points(profile.line)}/>
      <text class="hers" x="60" y={below}>
        if verdict.task == :draw { "— Your line" } else { "— Easiest way" }
      </text>
    }
    if profile.wrong_turn is some(place) { <circle cx={place.x} cy={place.y} r="5"/> }
  </svg>
}
