// The strip under the map, with its scale and its controls.
import icons { Icon }
import ../drill { Lens }
import ../rules/camera { exaggeration }
import ../rules/contours { interval }
import ../rules/terrain { map_size }

pub view MapBar() {
  <div class="map-bar">
    <small class="muted">
      "Map {drill.round.number()} · "
      match drill.lens {
        :map => "contours every {interval} m · {map_size.x / 1000.0} km across"
        :storm
          if drill.puzzle is :culvert(_) => "orange drains to the culvert, and gray off the map"
        :storm => "each color feeds one stream, and gray runs off the map"
        :model => "the same contours, lifted to {exaggeration} times their height"
      }
    </small>
    <button class="ghost" disabled={drill.lens == :model} on.click={drill.toggle_zoom()}>
      if drill.close_up is none {
        <Icon name={icons.zoom_in}/>"Zoom in"
      } else {
        <Icon name={icons.zoom_out}/>"Zoom out"
      }
    </button>
    if drill.verdict is not none {
      <div class="segmented" role="group" aria-label="View">
        for lens in Lens.all {
          <button aria-pressed={drill.lens == lens} on.click={drill.look_through(lens)}>
            {lens.label}
          </button>
        }
      </div>
    }
  </div>
}
