// The state of the drill, and the only functions that change it.
import storage
import ./presses
import ./rules/geometry { Point }
import ./rules/land { Stream }
import ./rules/progress { Mark, Progress }
import ./rules/puzzle { Puzzle }
import ./rules/question { ask }
import ./rules/refusal { Refusal, why_refused }
import ./rules/round { deal }
import ./rules/sketch { Sketch }
import ./rules/verdict { Task, Verdict, judge_pick, judge_sketch }
import ./rules/zoom

fn beginner() -> Progress { Progress { seed: u32(Random.below(1_000_000_000)) } }

var newcomer = beginner()

// Once another tab has answered this map, it mustn't be answered again here.
live saved =
  storage.slot("progress", @newcomer, on.outside_change: if @mark is none { start_round() })

pub live progress = @saved.value

pub var round = deal(@progress)

// What's being asked: the round's own drop or culvert, or else her latest practice drop.
pub var puzzle = @round.puzzle
pub var sketch = Sketch(@puzzle)
pub var answering_by: Task = @round.task
pub var verdict: Verdict? = none

// What her answer to the round's own puzzle was worth. Any answer after that one is practice.
pub var mark: Mark? = none
pub var is_practice = false

// She's choosing where a practice drop should fall. The pointer is the one that the keys move.
pub data Placing { pointer: Point, refusal: Refusal? = none }

pub var placing: Placing? = none

// Practice follows the answer that counts, on the same ground.
tested claim if @is_practice { @mark is not none }
tested claim @puzzle.land().ground == @round.puzzle.land().ground

// Her line is on the map that's showing.
tested claim @sketch.puzzle.start() == @puzzle.start()

// A culvert's map can't be switched to picking.
tested claim @answering_by == :draw or @puzzle is :drop(_)

pub live is_placing = @placing is not none
live is_asking = @verdict is none and not @is_placing
pub live is_drawing = @is_asking and @answering_by == :draw
pub live is_picking = @is_asking and @answering_by == :pick

// The other views would give the answer away, so they wait for the verdict.
pub table Lens | label: Str {
  map          | "Map"
  storm        | "Downpour"
  model        | "3D model"
}

pub var lens = Lens.map
pub var close_up: Point? = none

// The place that the page is talking about: the end of her line, her wrong turn, the pointer, or
// else the drop or the culvert.
fn subject() -> Point {
  if @is_drawing { return @sketch.tip() }
  @verdict?.ringed() else @placing?.pointer else @puzzle.start()
}

// Only the pen may leave a close-up, which can't move during a stroke.
tested claim if @close_up is some(middle) and not @is_drawing { zoom.shows(middle, subject()) }

// Views use this as a key, to start afresh with each map.
pub var rounds_started = 0

fn start_round() {
  @round = deal(@progress)
  pose(@round.puzzle, @round.task)
  @mark = none
  @is_practice = false
  @verdict = none
  @lens = :map
  @close_up = none
  @rounds_started += 1
  presses.expect_map()
}

fn pose(take asked: Puzzle, way: Task) {
  @puzzle = asked
  @sketch = Sketch(@puzzle)
  @answering_by = way
  @placing = none
}

pub fn next_map() {
  if @mark is none { return }
  start_round()
  Window.focus("map")
}

pub fn try_another_drop() {
  if @verdict is none { return }
  @is_practice = true
  @placing = Placing { pointer: @puzzle.start() }
  @verdict = none
  @lens = :map
  follow_subject()
  Window.focus("map")
}

pub fn move_pointer(step: Point) {
  from = @placing?.pointer else return
  @placing = Placing { pointer: @puzzle.land().ground.nearest_inside(from + step) }
  follow_subject()
}

pub fn place_drop(place: Point) {
  pointer = @placing?.pointer else return
  land = @round.puzzle.land()
  if ask(land, place) is some(question) {
    pose(:drop(question), :draw)
    follow_subject()
  } else {
    @placing = Placing { pointer, refusal: why_refused(land, place) }
  }
}

pub fn start_over() {
  @saved.set(beginner())
  start_round()
}

pub fn look_through(choice: Lens) {
  if @verdict is not none { (@lens, @close_up) = (choice, none) }
}

pub fn toggle_zoom() {
  @close_up = if @close_up is none { zoom.centered_on(subject()) } else { none }
}

fn follow_subject() {
  if @close_up is some(middle) { @close_up = zoom.following(middle, subject()) }
}

pub fn answer_by(way: Task) {
  @answering_by = way
  follow_subject()
}

pub fn draw_to(target: Point) { @sketch.draw_to(target) }

// A close-up moves only between strokes, so that the map never slides under the pen.
pub fn lift_pen() {
  @sketch.lift()
  follow_subject()
}

pub fn undo() {
  @sketch.undo()
  lift_pen()
}

pub fn clear() {
  @sketch = Sketch(@puzzle)
  lift_pen()
}

pub fn submit_line() { settle(judge_sketch(@sketch) else return) }

pub fn pick(stream: Stream) {
  :drop(question) = @puzzle else return
  settle(:drop(question, judge_pick(question, stream)))
}

// Each drop or culvert takes one answer, and only the first on a map counts.
fn settle(take verdict: Verdict) {
  if not @is_asking { return }
  worth = @round.mark(verdict.task(), verdict.misread())
  @verdict = verdict
  follow_subject()
  if not @is_practice { record(worth) }
}

// It's public only so that app.stet can claim that no other answer is saved.
pub fn record(worth: Mark) {
  proved require not @is_practice

  dealt_for = @round.dealt_for
  @mark = worth
  @saved.change(it => it.record(dealt_for, worth))
}
