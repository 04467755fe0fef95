// The map that the trainee works on.
import ../drill
import ../rules/geometry { Point }
import ../rules/terrain { map_size }
import ./shading { Shading }
import ./svg
import ./topo { Topo }

pub view Board() {
  live question = drill.round.question

  <div class="board">
    <div class="layers">
      <Shading ground={@question.land.ground} percent={drill.round.shading}/>
      <Topo question={@question}/>
      <svg id="map" viewBox="0 0 {map_size.x} {map_size.y}" role="img" aria-label="Contour map">
        <Raindrop place={@question.drop}/>
      </svg>
    </div>
  </div>
}

view Raindrop(place: Point) {
  <g class="drop" transform={svg.moved_to(place)}>
    <circle class="ripple" r="26"/>
    <path d="M0,-25C6,-14 14,-8 14,1A14,14 0 0 1 -14,1C-14,-8 -6,-14 0,-25Z"/>
  </g>
}
