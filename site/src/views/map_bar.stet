// The strip under the map, with its scale and its controls.
import ../drill
import ../rules/contours { interval }
import ../rules/terrain { map_size }

pub view MapBar() {
  <div class="map-bar">
    <small class="muted">"Map {drill.round.number} · contours every {interval} m · {map_size.x / 1000.0} km across"</small>
  </div>
}
