// The map as a stack of cut-out layers, one for each of its own contours.
import ../rules/camera { Camera }
import ../rules/contours { Contour, interval }
import ../rules/culvert { Culvert }
import ../rules/geometry { Point }
import ../rules/ground { Ground }
import ../rules/puzzle { Puzzle }
import ../rules/relief { tint }
import ../rules/smoothing { smoothed }
import ../rules/terrain { map_size }
import ../rules/verdict { Verdict }
import ./svg

const rising_ms = 1400.0

pub view Model(puzzle: Puzzle, verdict: Verdict) {
  var turn_degrees = -20.0
  var raised = 0.0
  live middle = (puzzle.land().ground.lowest() + puzzle.land().ground.highest()) / 2.0
  live camera = Camera { turn_degrees: @turn_degrees, raised: @raised, middle: @middle }

  task rise {
    if Window.matches_media("(prefers-reduced-motion: reduce)") { @raised = 1.0 }
    start = await Window.next_frame()
    while @raised < 1.0 {
      now = await Window.next_frame()
      share = min(1.0, (now - start) / rising_ms)
      @raised = share * share * (3.0 - 2.0 * share)
    }
  }

  fn drag(event: PointerEvent) {
    if event.pressure == 0.0 { return }
    @turn_degrees =
      (@turn_degrees - 240.0 * event.dx / event.width + 180.0).floor_mod(360.0) - 180.0
  }

  <svg
    class="model"
    viewBox="0 0 {map_size.x} {map_size.y}"
    role="img"
    aria-label="The contours raised into a model"
    on.pointerdown={event.prevent_default()}
    on.pointermove={drag(event)}
  >
    <Layers contours={puzzle.land().contours} camera={@camera}/>
    <Lines puzzle={puzzle} verdict={verdict} camera={@camera}/>
  </svg>
  <label>"Turn" <input type="range" min="-180" max="180" value={edit @turn_degrees}/></label>
}

view Layers(contours: [Contour], camera: Camera) {
  // As a live value, these aren't written out again each time that the camera moves.
  live outlines = contours.map(contour => svg.outline(contour.rings))

  lowest = contours.first() else return
  whole_map = "M0,0H{map_size.x}V{map_size.y}H0Z"

  <Layer outline={whole_map} level={lowest.level - interval} share={0.0} camera={camera}/>
  for i, contour in contours {
    share = F64(i + 1) / F64(contours.size)
    <Layer outline={@outlines[i]} level={contour.level} share={share} camera={camera}/>
  }
}

// The layer's wall is a few darker copies of its top, stacked underneath.
view Layer(outline: Str, level: Int, share: F64, camera: Camera) {
  for depth in [8, 6, 4, 2, 0] {
    color = tint(share) * if depth == 0 { 1.0 } else { 0.74 - F64(depth) / 60.0 }
    <path
      class.top={depth == 0}
      d={outline}
      fill="rgb({color.x.round()} {color.y.round()} {color.z.round()})"
      transform="matrix({camera.matrix(F64(level - depth)).map(n => n.to_fixed(4)).join(" ")})"
    />
  }
}

fn draped(line: [Point], ground: Ground, camera: Camera) -> Text {
  svg.points(line.map(point => camera.project(point, ground.height_at(point))))
}

view Lines(puzzle: Puzzle, verdict: Verdict, camera: Camera) {
  ground = puzzle.land().ground

  for course in puzzle.land().courses {
    <polyline class="stream" points={draped(course.path, ground, camera)}/>
  }
  match verdict {
    :drop(question, drop_verdict) => {
      <polyline class="hers" points={draped(drop_verdict.line, ground, camera)}/>
      <polyline class="casing" points={draped(question.path, ground, camera)}/>
      <polyline class="runoff" points={draped(question.path, ground, camera)}/>
    }
    // A good outline lies along the divide, so it's drawn on top, or it would be hidden.
    :culvert(culvert, outline_verdict) => {
      <Divide culvert={culvert} camera={camera}/>
      <polyline class="hers" points={draped(outline_verdict.line, ground, camera)}/>
    }
  }
  <circle class="start" r="12" transform="translate({draped([puzzle.start()], ground, camera)})"/>
  if verdict.ringed() is some(place) {
    <circle class="wrong-turn" r="18" transform="translate({draped([place], ground, camera)})"/>
  }
}

view Divide(culvert: Culvert, camera: Camera) {
  // As a live value, this isn't smoothed again each time that the camera moves.
  live divide = smoothed(culvert.divide)

  points = draped(@divide, culvert.land().ground, camera)

  <polyline class="casing" points={points}/>
  <polyline class="divide" points={points}/>
}
