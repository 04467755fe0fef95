// What the trainee has shown that she can read, and what that means for her next map.
import json { Json }
import ./landforms { Landform }

// The last level is reached by reading a landform with no shading at all.
pub const top_level = 4
const most_trouble = 2

pub type Level = Int where 0 <= it <= top_level
pub type Trouble = Int where 0 <= it <= most_trouble

// The level sets a landform's shading. Trouble is its misreadings that haven't been made good yet.
pub data Skill { level: Level = 0, trouble: Trouble = 0, times_misread: Int = 0 }
pub Skill is Json

pub table shading_percent(level: Level) -> Int {
  0    => 100
  1    => 60
  2    => 30
  else => 0
}

pub data Progress {
  // This and the number of answers decide the next map, so a reload brings back the same one.
  seed: u32,
  answered: Size = 0,
  right: Size = 0,
  // The landform that the next drop falls on.
  focus: Landform = :hill,
  hill: Skill = Skill {},
  valley: Skill = Skill {},
  ridge: Skill = Skill {},
  saddle: Skill = Skill {},
}

pub Progress is Json

pub fn Progress.skill(self, landform: Landform) -> Skill {
  match landform {
    :hill => @hill
    :valley => @valley
    :ridge => @ridge
    :saddle => @saddle
  }
}

fn Progress.set_skill(edit self, landform: Landform, skill: Skill) {
  match landform {
    :hill => @hill = skill
    :valley => @valley = skill
    :ridge => @ridge = skill
    :saddle => @saddle = skill
  }
}

pub fn Progress.shading(self, landform: Landform) -> Int {
  claim result == [100, 60, 30, 0, 0][@skill(landform).level]

  shading_percent(@skill(landform).level)
}

pub fn Progress.has_graduated(self) -> Bool {
  Landform.all.all(landform => @skill(landform).level == top_level)
}

// How many more of the landform the next map has than a plain one.
pub fn Progress.extra(self, landform: Landform) -> Int {
  trouble = @skill(landform).trouble
  if landform == @focus { 2 + 2 * trouble } else { trouble }
}

// What an answer is worth. One that's `right_but_easier` was a pick, on a map dealt for drawing.
pub type Mark = right | right_but_easier | misread(Landform)

// Records the answer to a map, unless her progress has moved on since that was dealt, as it may
// have in another tab. So no map counts twice.
pub fn Progress.record(edit self, dealt_for: Progress, mark: Mark) {
  spec is_current = old self == dealt_for
  claim if not is_current { self == old self }
  claim if is_current {
    @answered == dealt_for.answered + 1 and @seed == dealt_for.seed
  }

  // One attempt never counts for or against two landforms.
  spec counted = if mark is :misread(landform) { landform } else { dealt_for.focus }
  claim every other: Landform { other == counted or @skill(other) == (old self).skill(other) }

  claim if is_current and mark is :misread(landform) {
    follows_misreading(self, dealt_for, landform)
  }

  claim if is_current and mark == :right { follows_right_answer(self, dealt_for) }
  claim if is_current and mark == :right_but_easier { follows_easier_answer(self, dealt_for) }

  if self != dealt_for { return }
  match mark {
    :right => @record_right()
    :right_but_easier => @count_as_right()
    :misread(landform) => @record_misread(landform)
  }
}

// The next map is about that landform, with more of it, up to six extra, and with no less shading.
// She loses a level, and owes one more right answer, up to two.
spec fn follows_misreading(now: Progress, was: Progress, landform: Landform) -> Bool {
  (skill, earlier) = (now.skill(landform), was.skill(landform))
  now.focus == landform
    and (was.extra(landform) < now.extra(landform) <= 6 or now.extra(landform) == 6)
    and now.shading(landform) >= was.shading(landform)
    and skill.level == max(0, earlier.level - 1)
    and skill.trouble == min(2, earlier.trouble + 1)
    and skill.times_misread == earlier.times_misread + 1
    and now.right == was.right
}

// The shading fades on the landform that she read, until it's gone. She gains a level, and owes one
// right answer fewer.
spec fn follows_right_answer(now: Progress, was: Progress) -> Bool {
  (skill, earlier) = (now.skill(was.focus), was.skill(was.focus))
  (now.shading(was.focus) < was.shading(was.focus) or now.shading(was.focus) == 0)
    and skill.level == min(4, earlier.level + 1)
    and skill.trouble == max(0, earlier.trouble - 1)
    and skill.times_misread == earlier.times_misread
    and is_counted_as_right(now, was)
}

// She gains no level, and owes as much as she did.
spec fn follows_easier_answer(now: Progress, was: Progress) -> Bool {
  is_counted_as_right(now, was)
    and every landform: Landform { now.skill(landform) == was.skill(landform) }
}

spec fn is_counted_as_right(now: Progress, was: Progress) -> Bool {
  now.right == was.right + 1 and every other: Landform {
    other == now.focus or goes_before(now, was.focus, now.focus, other)
  }
}

// Whichever is owed more goes first, then the lower level, and then the next after the last map's.
spec fn goes_before(progress: Progress, last: Landform, one: Landform, other: Landform) -> Bool {
  (its, others) = (progress.skill(one), progress.skill(other))
  if its.trouble != others.trouble { return its.trouble > others.trouble }
  if its.level != others.level { return its.level < others.level }
  turns_until(one, last) < turns_until(other, last)
}

spec fn turns_until(landform: Landform, last: Landform) -> Int {
  ahead = Int(landform) - Int(last)
  if ahead > 0 { ahead } else { ahead + 4 }
}

fn Progress.record_right(edit self) {
  skill = @skill(@focus)
  level = min(top_level, skill.level + 1)
  @set_skill(@focus, Skill { ..skill, level, trouble: max(0, skill.trouble - 1) })
  @count_as_right()
}

fn Progress.count_as_right(edit self) {
  @answered += 1
  @right += 1
  @focus = @weakest()
}

fn Progress.record_misread(edit self, landform: Landform) {
  skill = @skill(landform)
  (level, trouble) = (max(0, skill.level - 1), min(most_trouble, skill.trouble + 1))
  @set_skill(landform, Skill { level, trouble, times_misread: skill.times_misread + 1 })
  @answered += 1
  @focus = landform
}

// Trouble comes first, and then a low level. Landforms that tie take turns.
fn Progress.weakest(self) -> Landform {
  weakest = Landform.all.min_by(landform => {
    wait = (Int(landform) - Int(@focus) - 1).floor_mod(Landform.all.size)
    (-@skill(landform).trouble, @skill(landform).level, wait)
  })

  weakest else @focus
}
