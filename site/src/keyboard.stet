// What each key does.
import widgets/shortcuts { Command }
import ./session
import ./views/field

pub type Action = step(down: Int, across: Int) | write(Int) | erase | undo | redo

// These have a line each in the help.
pub const listed: List<Command<Action>> = [
  Command { id: :erase, label: "Erase", keys: "backspace" },
  Command { id: :undo, label: "Undo", keys: "mod+z" },
  Command { id: :redo, label: "Redo", keys: "mod+shift+z" },
]

const unlisted: List<Command<Action>> = [
  Command { id: :step(-1, 0), label: "Up", keys: "up" },
  Command { id: :step(1, 0), label: "Down", keys: "down" },
  Command { id: :step(0, -1), label: "Left", keys: "left" },
  Command { id: :step(0, 1), label: "Right", keys: "right" },
  Command { id: :erase, label: "Erase", keys: "delete" },
]
  + List.filled_by(7, index => Command {
    id: Action.write(index + 1),
    label: "Write",
    keys: "{index + 1}",
  })

var listener = shortcuts.Listener()

pub fn press(event: KeyEvent) {
  pressed = @listener.press(event, listed + unlisted) else return
  match pressed {
    :step(down, across) => {
      session.move_selection(down, across)
      field.focus_selected()
    }
    :write(number) => session.play(:write(number))
    :erase => session.play(:erase)
    :undo => session.undo_step()
    :redo => session.redo_step()
  }
}
