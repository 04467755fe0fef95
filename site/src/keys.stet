// The keyboard's shortcuts.
import widgets/shortcuts { Command }
import ./drill
import ./rules/land { Stream }

pub type Shortcut = undo | rain | pick(Stream) | next_map

// Only those that apply now are listed, so that no key acts on something that's out of sight.
pub live commands = available()

fn available() -> List<Command<Shortcut>> {
  if drill.verdict is not none {
    return [Command { id: :next_map, label: "Next map", keys: "n" }]
  }

  match drill.answering_by {
    :draw => [
      Command { id: :undo, label: "Undo", keys: "backspace" },
      Command { id: :rain, label: "Let it rain", keys: "r" },
    ]
    :pick => drill.round.puzzle.land().courses.map(course => {
      stream = course.stream
      Command { id: Shortcut.pick(stream), label: stream.title, keys: stream.letter.lower_ascii() }
    })
  }
}

pub fn run(shortcut: Shortcut) {
  match shortcut {
    :undo => drill.undo()
    :rain => drill.submit_line()
    :pick(stream) => drill.pick(stream)
    :next_map => drill.next_map()
  }
}
