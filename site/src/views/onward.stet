// The ways on from a map that has been answered.
import icons { Icon }
import ../drill
import ../rules/progress { Mark }
import ../rules/wording

// The forecast goes by the mark for the map itself, whatever she has done in practice since.
pub view Onward(mark: Mark) {
  has_verdict = drill.verdict is not none

  <div class="row onward">
    <button class.primary={has_verdict} on.click={drill.next_map()}>
      "Next map"<Icon name={icons.arrow_right}/>
    </button>
    if has_verdict {
      <button on.click={drill.try_another_drop()}>"Try another drop"</button>
    }
    <small class="muted forecast">{wording.forecast(drill.progress, mark is :misread(_))}</small>
  </div>
}
