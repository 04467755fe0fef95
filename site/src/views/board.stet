// The map that the trainee works on, and the pen that she draws with.
import ../drill
import ../presses
import ../rules/geometry { Point }
import ../rules/land { Land }
import ../rules/sketch { Sketch }
import ../rules/terrain { map_size }
import ../rules/zoom
import ./model { Model }
import ./outcome { CatchmentLines, OutcomeLines, Tint }
import ./rainfall { Rainfall }
import ./shading { Shading }
import ./svg
import ./topo { Topo }

// The marker grows with the map, so this much of the map counts as the marker at any size.
const marker_reach = 30.0

// The ground around the end of the line on which a press picks that end up.
data Reach { middle: Point, radius: F64 }

fn Reach.covers(self, place: Point) -> Bool { place.distance(@middle) <= @radius }

// A line that's picked up waits, or else a finger that landed a little uphill of the drop would be
// blamed for climbing. `ashore` is where the pointer last was on dry ground. It's none until that's
// on the line's own bank, so a finger that landed in or across a stream can come back to the drop.
data Wait { reach: Reach, ashore: Point? = none }

// Returns none once the pointer has left the reach, or has gone from dry ground into a stream.
fn Wait.after_move(self, sketch: Sketch, place: Point) -> Wait? {
  if not @reach.covers(place) { return none }
  is_dry = not sketch.meets_stream(@ashore else sketch.tip(), place)
  if is_dry { return Wait { reach: @reach, ashore: place } }
  if @ashore is none { self } else { none }
}

// The pointer that holds the pen.
data Grip { pointer: Int, wait: Wait? }

fn meters_per_pixel(event: PointerEvent) -> F64 { map_size.x / event.width }
fn place_of(event: PointerEvent) -> Point { Point(event.x, event.y) * meters_per_pixel(event) }

fn reach_for(event: PointerEvent, sketch: Sketch) -> Reach {
  pointer_reach = meters_per_pixel(event) * if event.touch { 24.0 } else { 14.0 }
  radius = if sketch.is_blank() { max(pointer_reach, marker_reach) } else { pointer_reach }
  Reach { middle: sketch.tip(), radius }
}

table arrow_step(key: Str) -> Point? {
  "ArrowLeft"  => Point(-10, 0)
  "ArrowRight" => Point(10, 0)
  "ArrowUp"    => Point(0, -10)
  "ArrowDown"  => Point(0, 10)
  else         => none
}

fn nudge(event: KeyEvent) {
  step = arrow_step(event.key) else return
  if event.alt or event.ctrl or event.meta { return }
  event.prevent_default()
  if drill.is_placing { return drill.move_pointer(step) }
  drill.draw_to(drill.sketch.tip() + step)
  drill.lift_pen()
}

// An Enter that's still held down from choosing "Try another drop" places nothing.
fn place_at_pointer(event: KeyEvent) {
  if drill.placing is some(placing) and not event.repeat { drill.place_drop(placing.pointer) }
}

pub view Board() {
  <div class="board">
    if drill.lens == :model and drill.verdict is some(verdict) {
      <Model puzzle={drill.puzzle} answer={verdict}/>
    } else {
      <FlatMap key={drill.rounds_started}/>
    }
  </div>
}

view FlatMap() {
  live puzzle = drill.puzzle

  // All the shading comes back with the answer, to show her the ground that she was reading.
  live shading = if drill.verdict is none { drill.round.shading() } else { 100 }

  var grip: Grip? = none

  fn press(event: PointerEvent) {
    // A finger may have landed to scroll the page, so it places a drop only when it lifts.
    if drill.is_placing and event.button == 0 and not event.touch {
      return drill.place_drop(place_of(event))
    }

    is_second_finger = @grip is some(grip) and grip.pointer != event.id
    if not drill.is_drawing or event.button != 0 or is_second_finger { return }
    @grip = Grip { pointer: event.id, wait: Wait { reach: reach_for(event, drill.sketch) } }
    drag(event)
  }

  fn drag(event: PointerEvent) {
    if @grip is some(grip) and grip.pointer == event.id {
      wait = grip.wait?.after_move(drill.sketch, place_of(event))
      @grip = Grip { pointer: event.id, wait }
      if wait is none { drill.draw_to(place_of(event)) }
    }
  }

  // Lifting while the line waits is a tap, which is its next point unless it only picked up the
  // marker. A tap on a stream is always meant for the stream.
  fn lift(event: PointerEvent) {
    if drill.is_placing and event.touch { drill.place_drop(place_of(event)) }
    if @grip is some(grip) and grip.pointer == event.id and grip.wait is some(wait) {
      place = place_of(event)
      is_on_drop = drill.sketch.is_blank() and wait.reach.covers(place)
      if not is_on_drop or drill.sketch.meets_stream(place, place) { drill.draw_to(place) }
    }

    release(event)
  }

  fn release(event: PointerEvent) {
    if @grip?.pointer != event.id { return }
    @grip = none
    drill.lift_pen()
  }

  slide = drill.close_up.map(middle => zoom.slide_percent(middle)) else Point(0, 0)
  use_of_keys = if drill.is_placing { "move a pointer, and Enter places the drop" } else { "draw" }

  <div
    class="layers"
    class.zoomed={drill.close_up is not none}
    style.scale={if drill.close_up is none { 1.0 } else { zoom.magnification }}
    style.translate="{slide.x}% {slide.y}%"
  >
    <Shading ground={@puzzle.land().ground} percent={@shading}/>
    <Topo land={@puzzle.land()} kept_clear={@puzzle.start()}>
      <svg class="overlay" viewBox="0 0 {map_size.x} {map_size.y}" aria-hidden="true">
        if drill.verdict is some(:culvert(culvert, _)) { <Tint culvert={culvert}/> }
        if drill.lens == :storm { <Rainfall puzzle={@puzzle}/> }
        if drill.verdict is some(:culvert(culvert, appraisal)) {
          <CatchmentLines culvert={culvert} appraisal={appraisal}/>
        }
      </svg>
    </Topo>
    <svg
      id="map"
      viewBox="0 0 {map_size.x} {map_size.y}"
      role="application"
      aria-label="Contour map. The arrow keys {use_of_keys}."
      tabindex="0"
      class.drawing={drill.is_drawing}
      class.placing={drill.is_placing}
      on.pointerdown={if presses.admit_press(event) { press(event) }}
      on.pointermove={drag(event)}
      on.pointerup={lift(event)}
      on.pointercancel={release(event)}
      on.keydown={
        if presses.admit_key(event) and (drill.is_drawing or drill.is_placing) { nudge(event) }
      }
      on.keydown.enter={place_at_pointer(event)}
    >
      if drill.is_drawing { <PenLine/> }
      if drill.is_picking { <StreamTargets land={@puzzle.land()}/> }
      if drill.verdict is some(verdict) { <OutcomeLines answer={verdict}/> }
      if drill.placing is some(placing) {
        <Crosshair place={placing.pointer} has_moved={placing.pointer != @puzzle.start()}/>
      } else {
        match @puzzle {
          :drop(question) => <Raindrop place={question.drop}/>
          :culvert(culvert) => <CulvertMark place={culvert.place()}/>
        }
      }
    </svg>
  </div>
}

view PenLine() {
  line = drill.sketch.shown()
  tip = line[line.size - 1]

  <polyline class="pen-line" points={svg.points(line)}/>
  <circle class="pen-tip" class.arrived={drill.sketch.is_finished} cx={tip.x} cy={tip.y} r="10"/>
}

// A stream can be picked on the map, as well as by its button.
view StreamTargets(land: Land) {
  for course in land.courses {
    <polyline
      class="target"
      role="presentation"
      points={svg.points(course.path)}
      on.click={drill.pick(course.stream)}
    />
  }
}

view Raindrop(place: Point) {
  <g class="drop" class.fallen={drill.verdict is not none} transform={svg.moved_to(place)}>
    if drill.verdict is none { <circle class="ripple" r="26"/> }
    <path d="M0,-25C6,-14 14,-8 14,1A14,14 0 0 1 -14,1C-14,-8 -6,-14 0,-25Z"/>
  </g>
}

view Crosshair(place: Point, has_moved: Bool) {
  arms = "M-26,0H-8M8,0H26M0,-26V-8M0,8V26"

  <g class="crosshair" class.moved={has_moved} transform={svg.moved_to(place)}>
    <path class="casing" d={arms}/>
    <path d={arms}/>
  </g>
}

// A pipe, seen end on in its wall.
view CulvertMark(place: Point) {
  <g class="culvert" transform={svg.moved_to(place)}>
    if drill.verdict is none { <circle class="ripple" r="26"/> }
    <g class="wall">
      <rect x="-13" y="-13" width="26" height="26" rx="6"/>
      <circle r="6"/>
    </g>
  </g>
}
