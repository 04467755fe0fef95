// The keyboard's shortcuts.
import widgets/shortcuts { Command }
import ./drill
import ./rules/land { Stream }

pub type Shortcut = undo | rain | pick(Stream) | next_map

// Only those that apply now are listed, so that no key acts on something that's out of sight.
pub live commands = available()

fn available() -> List<Command<Shortcut>> {
  var listed = if drill.is_drawing or drill.is_picking { for_answering() } else { [] }
  if drill.mark is not none {
    listed.push(Command { id: :next_map, label: "Next map", keys: "n" })
  }

  listed
}

fn for_answering() -> List<Command<Shortcut>> {
  match drill.answering_by {
    :draw => [
      Command { id: :undo, label: "Undo", keys: "backspace" },
      Command { id: :rain, label: "Let it rain", keys: "r" },
    ]
    :pick => drill.puzzle.land().courses.map(course => {
      stream = course.stream
      Command { id: Shortcut.pick(stream), label: stream.title, keys: stream.letter.lower_ascii() }
    })
  }
}

pub fn run(shortcut: Shortcut) {
  match shortcut {
    :undo => drill.undo()
    :rain => drill.submit_line()
    :pick(stream) => drill.pick(stream)
    :next_map => drill.next_map()
  }
}
