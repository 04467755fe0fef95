import ../rules/land { Land }
import ../rules/storm { catchments_of }
import ./svg

pub view Rainfall(land: Land) {
  for i, catchment in catchments_of(land) key i {
    <path
      class="trickles {catchment.stream?.name else "lost"}"
      d={svg.strokes(catchment.trickles)}
    />
  }
}
