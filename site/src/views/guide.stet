// The field guide, which shows what each landform looks like in contours.
import widgets/dialog
import widgets/shortcuts
import ../keys
import ../rules/geometry { Point }
import ../rules/landforms { Landform }
import ../rules/relief { tint }
import ../rules/specimens { specimen_of, specimen_size }
import ../rules/wording
import ./svg

pub view Guide(on.close) {
  <dialog.Dialog class="guide" aria-label="Field guide" on.close={on.close()}>
    <div class="stack">
      <div class="row">
        <h2>"Field guide"</h2>
        <button class="end" on.click={on.close()}>"Close"</button>
      </div>
      <p>
        "A contour joins points of equal height, and the closer the contours, the steeper the slope. "
        "Water takes the steepest way down, so it crosses every contour at a right angle."
      </p>
      <div class="specimens">
        for landform in Landform.all {
          <div>
            <Figure landform={landform}/>
            <h3>{wording.title(landform)}</h3>
            <p>{wording.description(landform)}</p>
          </div>
        }
      </div>
      <div>
        <h3>"Finding a divide"</h3>
        <p>
          "The ground that drains to a culvert is its catchment, and the edge of that is its divide. "
          "Start at the culvert and climb away from the stream, square to each contour, until you're "
          "on a ridge. Follow the crest over each summit, and through each saddle from one top to the "
          "next, round the head of the stream and down to the culvert again. A divide never follows a "
          "valley. If you're unsure of a spot, ask where its rain runs: it's inside only if that meets "
          "the stream at or above the culvert."
        </p>
      </div>
      <p class="muted">
        "Only your first wrong turn counts, and the next map has more of the landform where you made "
        "it. Each right answer fades the shading for that map's landform, unless you picked the "
        "stream on a map that was for drawing."
      </p>
      <details>
        <summary>"Keyboard"</summary>
        <p>
          "Tab to the map, and draw with the arrow keys. For a practice drop, they move a pointer, and "
          "Enter places the drop. These keys also work at this step:"
        </p>
        <shortcuts.Sheet commands={keys.commands}/>
      </details>
    </div>
  </dialog.Dialog>
}

pub view Figure(landform: Landform) {
  specimen = specimen_of(landform)

  // The edges are trimmed, since the contours' rings are closed along them.
  <svg viewBox="2 2 {specimen_size.x - 4.0} {specimen_size.y - 4.0}" aria-hidden="true">
    <rect width={specimen_size.x} height={specimen_size.y} fill="#a0c698"/>
    for i, contour in specimen.contours {
      color = tint(F64(i + 1) / F64(specimen.contours.size))
      <path
        d={svg.outline(contour.rings)}
        fill="rgb({color.x.round()} {color.y.round()} {color.z.round()})"
      />
    }
    for i, trickle in specimen.trickles key i { <Arrow line={trickle}/> }
  </svg>
}

view Arrow(line: [Point]) {
  end = line[line.size - 1]
  back = (line[line.size - 3] - end).unit() * 13.0
  wing = back.across() * 0.7

  <circle cx={line[0].x} cy={line[0].y} r="7"/>
  <polyline points={svg.points(line)}/>
  <polyline points={svg.points([end + back + wing, end, end + back - wing])}/>
}
