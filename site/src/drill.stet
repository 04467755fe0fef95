// The state of the drill, and the only functions that change it.
import storage
import ./rules/geometry { Point }
import ./rules/progress { Progress }
import ./rules/round { deal }
import ./rules/sketch { Sketch }

fn beginner() -> Progress { Progress { seed: u32(Random.below(1_000_000_000)) } }

var newcomer = beginner()
live saved = storage.slot("progress", @newcomer)

pub var round = deal(@saved.value)
pub var sketch = Sketch(@round.question.drop)

pub fn draw_to(target: Point) { @sketch.draw_to(@round.question.land, target) }
pub fn lift_pen() { @sketch.lift() }
pub fn undo() { @sketch.undo() }
pub fn clear() { @sketch = Sketch(@round.question.drop) }
