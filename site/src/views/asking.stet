// The question, and the controls for answering it.
import icons { Icon }
import ../drill
import ../rules/refusal { Refusal }
import ../rules/wording

pub view Asking() {
  match drill.puzzle {
    :drop(_) => <AskingOfDrop/>
    :culvert(_) => {
      <h2>"What ground drains to this culvert?"</h2>
      <OutlineStatus/>
      <DrawingControls/>
    }
  }
}

pub view AskingWhere(refusal: Refusal?) {
  <h2>"Press where the next drop should fall"</h2>
  <p role="status" class.alert={refusal is not none}>
    if refusal is some(reason) {
      {wording.refusal(reason)}
    } else {
      "Choose dry ground, away from the divides."
    }
  </p>
}

view AskingOfDrop() {
  match drill.answering_by {
    :draw => {
      <h2>"Where does this raindrop run?"</h2>
      <DropStatus/>
      <DrawingControls/>
    }
    :pick => {
      <h2>"Which stream does it reach?"</h2>
      <StreamChoices/>
    }
  }

  is_drawing = drill.answering_by == :draw

  <button
    class="link switch-task"
    on.click={drill.answer_by(if is_drawing { :pick } else { :draw })}
  >
    if is_drawing { "Pick the stream instead" } else { "Draw the path instead" }
  </button>
}

view StreamChoices() {
  <p>"Follow the drop downhill by eye. The nearest stream isn't always the one."</p>
  if drill.round.is_easier_by(:pick) and not drill.is_practice {
    <p class="alert" role="note">
      "This map is for drawing. A right pick counts as right, but earns no level and doesn't make up "
      "for a misreading. A wrong one costs as much as ever."
    </p>
  }
  <div class="choices">
    for course in drill.puzzle.land().courses {
      <button aria-label={course.stream.title} on.click={drill.pick(course.stream)}>
        <span class="letter">{course.stream.letter}</span>
        {course.stream.title}
      </button>
    }
  </div>
}

view DropStatus() {
  <p role="status">
    if drill.sketch.reached() is some(stream) {
      "Your line reaches {stream.title}. Let it rain, and see whether the water agrees."
    } else if drill.sketch.is_blank() {
      "Drag from the drop to the stream that it reaches. Water runs downhill, square to each contour."
    } else {
      "Keep going until your line touches a stream. You can drag, or press point by point."
    }
  </p>
}

view OutlineStatus() {
  <p role="status">
    if drill.sketch.is_finished {
      "Your outline is closed. Let it rain, and see whether the water agrees."
    } else if drill.sketch.is_blank() {
      "Drag from the culvert, either way round the ground that drains to it. Keep to the divide, "
      "along the tops of the ridges."
    } else {
      "Keep going all the way round, and back to the culvert. You can drag, or press point by point."
    }
  </p>
}

view DrawingControls() {
  <div class="row">
    <button class="primary" disabled={not drill.sketch.is_finished} on.click={drill.submit_line()}>
      <Icon name={icons.cloud_rain}/>"Let it rain"
    </button>
    <button class="ghost" disabled={drill.sketch.is_blank()} on.click={drill.undo()}>"Undo"</button>
    <button class="ghost" disabled={drill.sketch.is_blank()} on.click={drill.clear()}>
      "Clear"
    </button>
  </div>
}
