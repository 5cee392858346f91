// The computer's keyboard.
import widgets/shortcuts { Command, Listener }
import ./accident { Letter }
import ./cursor { Direction }
import ./play
import ./play/hints
import ./play/selection
import ./play/undo_history
import ./room { peg_id }

pub type Action = move(Direction) | erase | hint | undo | redo

pub const commands: List<Command<Action>> = [
  Command { id: :move(:left), label: "Previous letter", keys: "left" },
  Command { id: :move(:right), label: "Next letter", keys: "right" },
  Command { id: :move(:up), label: "Earlier decade", keys: "up" },
  Command { id: :move(:down), label: "Later decade", keys: "down" },
  Command { id: :erase, label: "Take down a letter or a repair", keys: "backspace" },
  Command { id: :hint, label: "Hint", keys: "?" },
  Command { id: :undo, label: "Undo", keys: "mod+z" },
  Command { id: :redo, label: "Redo", keys: "mod+shift+z" },
]

var listener = Listener()

pub fn press(event: KeyEvent) {
  if letter_typed(event) is some(letter) {
    event.prevent_default()
    play.type_letter(letter)
  } else {
    match @listener.press(event, commands) else return {
      :move(direction) => selection.move(direction)
      :erase => play.erase()
      :hint => hints.ask()
      :undo => undo_history.undo()
      :redo => undo_history.redo()
    }
  }

  Window.focus(peg_id(selection.spot))
}

fn letter_typed(event: KeyEvent) -> Letter? {
  if event.ctrl or event.meta or event.alt or event.key.size != 1 { return none }
  Letter.of(event.key.upper_ascii()[0])
}
