// What the trainee has shown that she can read, and what that means for her next map.
import json { Json }
import ./landforms { Landform }

// The last level is reached by reading a landform with no shading at all.
pub const top_level = 4
const most_trouble = 2

pub type Level = Int where 0 <= it <= top_level
pub type Trouble = Int where 0 <= it <= most_trouble

// The level sets a landform's shading. Trouble is its misreadings that haven't been made good yet.
pub data Skill { level: Level = 0, trouble: Trouble = 0, times_misread: Int = 0 }
pub Skill is Json

pub table shading_percent(level: Level) -> Int {
  0    => 100
  1    => 60
  2    => 30
  else => 0
}

pub data Progress {
  // This and the number of answers decide the next map, so a reload brings back the same one.
  seed: u32,
  answered: Size = 0,
  right: Size = 0,
  // The landform that the next drop falls on.
  focus: Landform = :hill,
  hill: Skill = Skill {},
  valley: Skill = Skill {},
  ridge: Skill = Skill {},
  saddle: Skill = Skill {},
}

pub Progress is Json

pub fn Progress.skill(self, landform: Landform) -> Skill {
  match landform {
    :hill => @hill
    :valley => @valley
    :ridge => @ridge
    :saddle => @saddle
  }
}

fn Progress.set_skill(edit self, landform: Landform, skill: Skill) {
  match landform {
    :hill => @hill = skill
    :valley => @valley = skill
    :ridge => @ridge = skill
    :saddle => @saddle = skill
  }
}

pub fn Progress.shading(self, landform: Landform) -> Int { shading_percent(@skill(landform).level) }

pub fn Progress.has_graduated(self) -> Bool {
  Landform.all.all(landform => @skill(landform).level == top_level)
}

// How many more of the landform the next map has than a plain one.
pub fn Progress.extra(self, landform: Landform) -> Int {
  trouble = @skill(landform).trouble
  if landform == @focus { 2 + 2 * trouble } else { trouble }
}

// Records the answer to a map, unless her progress has moved on since that was dealt, as it may
// have in another tab. So no map counts twice.
pub fn Progress.record(edit self, dealt_for: Progress, misread: Landform?) {
  claim if old self == dealt_for { @answered == dealt_for.answered + 1 } else { self == old self }
  claim if old self == dealt_for {
    if misread is some(landform) {
      @focus == landform and @right == old @right
    } else {
      @right == old @right + 1
    }
  }

  if self != dealt_for { return }
  if misread is some(landform) { @record_misread(landform) } else { @record_right() }
}

fn Progress.record_right(edit self) {
  spec was = old self

  // The shading fades on the landform that she read, until it's gone, and on no other.
  claim @shading(was.focus) < was.shading(was.focus) or @shading(was.focus) == 0
  claim every other: Landform { other == was.focus or @skill(other) == was.skill(other) }
  claim @answered == was.answered + 1 and @right == was.right + 1

  skill = @skill(@focus)
  level = min(top_level, skill.level + 1)
  @set_skill(@focus, Skill { ..skill, level, trouble: max(0, skill.trouble - 1) })
  @answered += 1
  @right += 1
  @focus = @weakest()
}

fn Progress.record_misread(edit self, landform: Landform) {
  spec was = old self

  // The next map is about that landform, and has more of it, up to a limit of six extra.
  claim @focus == landform
  claim @extra(landform) > was.extra(landform) or @extra(landform) == 6
  claim @shading(landform) >= was.shading(landform)

  // One attempt never counts against two landforms.
  claim every other: Landform { other == landform or @skill(other) == was.skill(other) }
  claim @answered == was.answered + 1 and @right == was.right

  skill = @skill(landform)
  (level, trouble) = (max(0, skill.level - 1), min(most_trouble, skill.trouble + 1))
  @set_skill(landform, Skill { level, trouble, times_misread: skill.times_misread + 1 })
  @answered += 1
  @focus = landform
}

// Trouble comes first, and then a low level. Landforms that tie take turns.
fn Progress.weakest(self) -> Landform {
  weakest = Landform.all.min_by(landform => {
    wait = (Int(landform) - Int(@focus) - 1).floor_mod(Landform.all.size)
    (-@skill(landform).trouble, @skill(landform).level, wait)
  })

  weakest else @focus
}
