// How far the trainee has got with each landform.
import widgets/dialog
import ../drill
import ../rules/landforms { Landform }
import ../rules/progress { Skill, top_level }
import ../rules/wording
import ./guide { Figure }

pub view Skills() {
  <div class="card stack skills">
    <h2>"Your landforms"</h2>
    if drill.progress.has_graduated() {
      <p class="alert success">
        "You've read all four from the contours alone. Keep going to stay sharp."
      </p>
    }
    <ul>
      for landform in Landform.all {
        <SkillRow landform={landform} skill={drill.progress.skill(landform)}/>
      }
    </ul>
    if drill.progress.answered > 0 {
      <div class="row">
        <small class="muted score">
          "{drill.progress.right} of {drill.progress.answered} right"
        </small>
        <button class="ghost small end" on.click={await confirm_start_over()}>"Start over"</button>
      </div>
    }
  </div>
}

fn confirm_start_over() {
  detail = "This erases your progress, and brings all the shading back."
  if await dialog.confirm("Start over?", detail: detail, accept: "Erase", is_destructive: true) {
    drill.start_over()
  }
}

view SkillRow(landform: Landform, skill: Skill) {
  <li>
    <div class="thumbnail"><Figure landform={landform}/></div>
    <div>
      <strong>{wording.title(landform)}</strong>
      if landform == drill.round.focus() { " " <span class="badge primary">"This map"</span> }
      <small class="muted">{wording.standing(skill)}</small>
    </div>
    <div class="pips" role="img" aria-label="Level {skill.level} of {top_level}">
      for level in 1..=top_level { <span class.earned={level <= skill.level}></span> }
    </div>
  </li>
}
