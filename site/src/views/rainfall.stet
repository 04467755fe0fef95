import ../rules/puzzle { Puzzle }
import ../rules/storm { catchments_of }
import ./svg

pub view Rainfall(puzzle: Puzzle) {
  for i, catchment in catchments_of(puzzle.land()) key i {
    drained = catchment.trickles.filter(trickle => puzzle.drains_to_culvert(trickle))
    others = catchment.trickles.filter(trickle => not puzzle.drains_to_culvert(trickle))

    <path class="trickles {catchment.stream?.name else "lost"}" d={svg.strokes(others)}/>
    if not drained.is_empty() { <path class="trickles drained" d={svg.strokes(drained)}/> }
  }
}
