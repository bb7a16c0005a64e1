// The keyboard, with which a whole floor can be laid.
import widgets/shortcuts { Command }
import ./course { pitch }
import ./ending
import ./hand
import ./nippers
import ./plane { point }
import ./pointer
import ./viewpoint

const degrees_per_press = 3
const mm_per_press = 2.0

pub type Deed =
  | turn_left
  | turn_right
  | halve
  | diagonal
  | wedge
  | trim
  | lift
  | continue_row
  | undo
  | redo
  | let_go

pub const commands: List<Command<Deed>> = [
  Command { id: :turn_left, label: "Turn the piece left", keys: "q" },
  Command { id: :turn_right, label: "Turn the piece right", keys: "e" },
  Command { id: :halve, label: "Nip it in half", keys: "h" },
  Command { id: :diagonal, label: "Nip it diagonally", keys: "d" },
  Command { id: :wedge, label: "Nip it into wedges", keys: "w" },
  Command { id: :trim, label: "Trim it to the outline", keys: "t" },
  Command { id: :lift, label: "Lift the tile under it", keys: "l" },
  Command { id: :let_go, label: "Take it off the floor", keys: "escape" },
  Command { id: :continue_row, label: "Continue the row", keys: "c" },
  Command { id: :undo, label: "Undo", keys: "mod+z" },
  Command { id: :redo, label: "Redo", keys: "mod+shift+z" },
]

var listener = shortcuts.Listener()

pub fn press_anywhere(event: KeyEvent) {
  if ending.phase != :working { return }
  deed = @listener.press(event, commands) else return

  // A cut that's half drawn was meant for the piece as it lay before this key.
  nippers.cancel_cut()
  match deed {
    :turn_left => hand.turn_by(-degrees_per_press)
    :turn_right => hand.turn_by(degrees_per_press)
    :halve => hand.nip_quickly(:halve)
    :diagonal => hand.nip_quickly(:diagonal)
    :wedge => hand.nip_quickly(:wedge)
    :trim => hand.trim()
    :lift => if hand.aim is some(aim) { hand.lift_at(aim.at) }
    :continue_row => hand.continue_row()
    :undo => hand.undo()
    :redo => hand.redo()
    :let_go => {
      pointer.abandon()
      hand.withdraw()
    }
  }
}

// These work only while the floor has the focus, since buttons and sliders need them too.
pub fn press_on_floor(event: KeyEvent) {
  if event.ctrl or event.alt or event.meta { return }
  step = if event.shift { pitch } else { mm_per_press }
  match event.key {
    "ArrowLeft" => hand.nudge(point(-step, 0.0))
    "ArrowRight" => hand.nudge(point(step, 0.0))
    "ArrowUp" => hand.nudge(point(0.0, -step))
    "ArrowDown" => hand.nudge(point(0.0, step))
    "Enter" | " " => hand.press()
    else => return
  }

  event.prevent_default()
  if hand.aim is some(aim) { viewpoint.look_at(aim.at) }
}
