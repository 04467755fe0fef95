// The map that the trainee works on, layer by layer.
import ../drill
import ../rules/geometry { Point }
import ../rules/land { Land }
import ../rules/terrain { map_size }
import ../rules/zoom
import ./model { Model }
import ./rainfall { Rainfall }
import ./shading { Shading }
import ./surface { Surface }
import ./svg
import ./topo { Topo }
import ./verdict { CatchmentLines, Tint, VerdictLines }

pub view Board() {
  <div class="board">
    if drill.lens == :model and drill.verdict is some(verdict) {
      <Model puzzle={drill.puzzle} verdict={verdict}/>
    } else {
      <FlatMap key={drill.rounds_started}/>
    }
  </div>
}

view FlatMap() {
  live puzzle = drill.puzzle

  // All the shading comes back with the answer, to show her the ground that she was reading.
  live shading = if drill.verdict is none { drill.round.shading() } else { 100 }

  slide = drill.close_up.map(middle => zoom.slide_percent(middle)) else Point(0, 0)

  <div
    class="layers"
    class.zoomed={drill.close_up is not none}
    style.scale={if drill.close_up is none { 1.0 } else { zoom.magnification }}
    style.translate="{slide.x}% {slide.y}%"
  >
    <Shading ground={@puzzle.land().ground} percent={@shading}/>
    <Topo land={@puzzle.land()} marker={@puzzle.start()}>
      <svg class="overlay" viewBox="0 0 {map_size.x} {map_size.y}" aria-hidden="true">
        if drill.verdict is some(:culvert(culvert, _)) { <Tint culvert={culvert}/> }
        if drill.lens == :storm { <Rainfall puzzle={@puzzle}/> }
        if drill.verdict is some(:culvert(culvert, verdict)) {
          <CatchmentLines culvert={culvert} verdict={verdict}/>
        }
      </svg>
    </Topo>
    <Surface>
      if drill.is_drawing { <PenLine/> }
      if drill.is_picking { <StreamTargets land={@puzzle.land()}/> }
      if drill.verdict is some(verdict) { <VerdictLines verdict={verdict}/> }
      if drill.placing is some(placing) {
        <Crosshair place={placing.pointer} has_moved={placing.pointer != @puzzle.start()}/>
      } else {
        match @puzzle {
          :drop(question) => <Raindrop place={question.drop}/>
          :culvert(culvert) => <CulvertMark place={culvert.place()}/>
        }
      }
    </Surface>
  </div>
}

view PenLine() {
  line = drill.sketch.shown()
  tip = line[line.size - 1]

  <polyline class="pen-line" points={svg.points(line)}/>
  <circle class="pen-tip" class.arrived={drill.sketch.is_finished} cx={tip.x} cy={tip.y} r="10"/>
}

// A stream can be picked on the map, as well as by its button.
view StreamTargets(land: Land) {
  for course in land.courses {
    <polyline
      class="target"
      role="presentation"
      points={svg.points(course.path)}
      on.click={drill.pick(course.stream)}
    />
  }
}

view Raindrop(place: Point) {
  <g class="drop" class.fallen={drill.verdict is not none} transform={svg.moved_to(place)}>
    if drill.verdict is none { <circle class="ripple" r="26"/> }
    <path d="M0,-25C6,-14 14,-8 14,1A14,14 0 0 1 -14,1C-14,-8 -6,-14 0,-25Z"/>
  </g>
}

view Crosshair(place: Point, has_moved: Bool) {
  arms = "M-26,0H-8M8,0H26M0,-26V-8M0,8V26"

  <g class="crosshair" class.moved={has_moved} transform={svg.moved_to(place)}>
    <path class="casing" d={arms}/>
    <path d={arms}/>
  </g>
}

// A pipe, seen end on in its wall.
view CulvertMark(place: Point) {
  <g class="culvert" transform={svg.moved_to(place)}>
    if drill.verdict is none { <circle class="ripple" r="26"/> }
    <g class="wall">
      <rect x="-13" y="-13" width="26" height="26" rx="6"/>
      <circle r="6"/>
    </g>
  </g>
}
