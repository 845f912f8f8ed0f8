// What each key does.
import widgets/shortcuts { Command }
import ./rules/median { Side }
import ./session
import ./views/field

pub type Action =
  | step(down: Int, across: Int)
  | enter(Int)
  | switch_striking
  | slide(Int)
  | mark(Side)
  | hint
  | erase
  | undo
  | redo

// These have a line each in the help.
pub const listed: List<Command<Action>> = [
  Command { id: :slide(-1), label: "Lower the threshold", keys: "q" },
  Command { id: :slide(1), label: "Raise the threshold", keys: "w" },
  Command { id: :mark(:thinner), label: "Mark thinner", keys: "a" },
  Command { id: :mark(:thicker), label: "Mark thicker", keys: "s" },
  Command { id: :switch_striking, label: "Turn Strike out on or off", keys: "x" },
  Command { id: :hint, label: "Show a hint, and then follow it", keys: "h" },
  Command { id: :erase, label: "Erase", keys: "backspace" },
  Command { id: :undo, label: "Undo", keys: "mod+z" },
  Command { id: :redo, label: "Redo", keys: "mod+shift+z" },
]

const unlisted: List<Command<Action>> = [
  Command { id: :step(-1, 0), label: "Up", keys: "up" },
  Command { id: :step(1, 0), label: "Down", keys: "down" },
  Command { id: :step(0, -1), label: "Left", keys: "left" },
  Command { id: :step(0, 1), label: "Right", keys: "right" },
  Command { id: :erase, label: "Erase", keys: "delete" },
]
  + List.filled_by(7, index => Command {
    id: Action.enter(index + 1),
    label: "Write",
    keys: "{index + 1}",
  })

var listener = shortcuts.Listener()

pub fn press(event: KeyEvent) {
  pressed = @listener.press(event, listed + unlisted) else return
  match pressed {
    :step(down, across) => {
      session.move_selection(down, across)
      field.focus_selected()
    }
    :slide(change) => session.move_threshold(session.threshold + change)
    // A key that's held down mustn't run through the whole puzzle, or flicker a mark on and off.
    :hint | :mark(_) | :switch_striking if event.repeat => {}
    :enter(_) if event.repeat and session.is_striking => {}
    :enter(number) => session.enter(number)
    :switch_striking => session.set_striking(not session.is_striking)
    :hint => if session.advice is none { session.show_hint() } else { session.follow_hint() }
    :mark(side) => session.mark(side)
    :erase => session.play(:erase)
    :undo => session.undo_step()
    :redo => session.redo_step()
  }
}
