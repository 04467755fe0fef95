import ../rules/puzzle { Puzzle }
import ../rules/storm { trickles_by_stream }
import ./svg

pub view Rainfall(puzzle: Puzzle) {
  for i, group in trickles_by_stream(puzzle.land()) key i {
    drained = group.trickles.filter(trickle => puzzle.drains_to_culvert(trickle))
    others = group.trickles.filter(trickle => not puzzle.drains_to_culvert(trickle))

    <path class="trickles {group.stream?.name else "lost"}" d={svg.strokes(others)}/>
    if not drained.is_empty() { <path class="trickles drained" d={svg.strokes(drained)}/> }
  }
}
