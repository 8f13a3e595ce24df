// The keyboard shortcuts that work anywhere on the page.
import widgets/shortcuts { Command }
import ./desk
import ./following
import ./selection
import ./wiring

type Action = undo | redo | back_out

const commands: List<Command<Action>> = [
  Command { id: :undo, label: "Undo", keys: "mod+z" },
  Command { id: :redo, label: "Redo", keys: "mod+shift+z" },
  Command { id: :redo, label: "Redo", keys: "mod+y" },
  Command { id: :back_out, label: "Back out", keys: "escape" },
]

var listener = shortcuts.Listener()

pub fn press(key: KeyEvent) {
  pressed = @listener.press(key, commands) else return
  match pressed {
    :undo => desk.undo_change()
    :redo => desk.redo_change()
    :back_out => back_out()
  }
}

// Escape closes one thing at a time.
fn back_out() {
  if wiring.loose is not none { return wiring.cancel() }
  if selection.place is not none { return selection.close() }
  following.stop()
}
