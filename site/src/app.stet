import browser
import icons { Icon }
import widgets/dialog
import widgets/shortcuts
import ./drill
import ./keys
import ./presses
import ./views/asking { Asking, AskingWhere }
import ./views/board { Board }
import ./views/guide { Guide }
import ./views/map_bar { MapBar }
import ./views/onward { Onward }
import ./views/skills { Skills }
import ./views/verdict { VerdictReport }

// Her progress is erased only after she has agreed to that.
claim before drill.start_over() { dialog.confirm returned true }

// Only an answer or starting over changes what's saved.
claim never uses Storage.set except [drill.submit_line, drill.pick, drill.start_over]

// An answer is saved only by `record`, which can't be called in practice.
claim never uses Storage.set except [drill.record, drill.start_over]

var shows_guide = false
var listener = shortcuts.Listener()

// Where the panel scrolls by itself, each new question starts at its top.
task show_question {
  restart on drill.rounds_started, drill.is_placing

  Window.scroll("panel", 0, 0)
}

view Page() {
  <div
    class="page"
    on.mount={presses.screen_clicks(element)}
    on.pointerdown={presses.note_press(event)}
    on.keydown={
      presses.note_key(event)
      if not presses.key_counts(event) { return }
      if @listener.press(event, keys.commands) is some(shortcut) { keys.run(shortcut) }
    }
  >
    <header>
      <h1>"Where the Water Runs"</h1>
      <p class="muted wide-only">"A drill in reading contours"</p>
      <button class="ghost" on.click={@shows_guide = true}>
        <Icon name={icons.book_open}/>"Field guide"
      </button>
    </header>
    <main>
      <div class="map-side">
        <Board/>
        <MapBar/>
      </div>
      <aside id="panel" class="stack">
        <div class="card stack task">
          if drill.is_practice {
            <p class="badge warning practice">"Practice: this doesn't count"</p>
          }
          if drill.verdict is some(verdict) {
            <VerdictReport verdict={verdict}/>
          } else if drill.placing is some(placing) {
            <AskingWhere refusal={placing.refusal}/>
          } else {
            <Asking/>
          }
          if drill.mark is some(mark) { <Onward mark={mark}/> }
        </div>
        <Skills/>
      </aside>
    </main>
    if @shows_guide { <Guide on.close={@shows_guide = false}/> }
    <dialog.ConfirmDialog/>
  </div>
}
