// The question, and the controls for answering it.
import icons { Icon }
import ../drill

pub view Asking() {
  <h2>"Where does this raindrop run?"</h2>
  <DrawingControls/>
}

view DrawingControls() {
  <p role="status">
    if drill.sketch.reached is some(stream) {
      "Your line reaches {stream.title}. Let it rain, and see whether the water agrees."
    } else if drill.sketch.is_blank() {
      "Drag from the drop to the stream that it reaches. Water runs downhill, square to each contour."
    } else {
      "Keep going until your line touches a stream. You can drag, or press point by point."
    }
  </p>
  <div class="row">
    <button class="primary" disabled={drill.sketch.reached is none} on.click={drill.submit_line()}>
      <Icon name={icons.cloud_rain}/>"Let it rain"
    </button>
    <button class="ghost" disabled={drill.sketch.is_blank()} on.click={drill.undo()}>"Undo"</button>
    <button class="ghost" disabled={drill.sketch.is_blank()} on.click={drill.clear()}>
      "Clear"
    </button>
  </div>
}
