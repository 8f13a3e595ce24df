// The table or truck that's open in the editor.
import ../rules/scheme { Place }
import ./desk
import ./wiring

var chosen: Place? = none

// Undo or another tab may have taken it away.
pub live place: Place? = if @chosen is some(it) and desk.scheme.has(it) { it } else { none }

pub fn open(target: Place) {
  @chosen = target
  Window.focus("editor")
}

// A press on a card in the diagram opens it, unless there's a wire in hand to plug into it.
pub fn press_card(target: Place, bin: Size? = none) {
  if wiring.loose is not none { return wiring.plug_into(target) }
  @chosen = target
  Window.focus(if bin is some(index) { "label-{index}" } else { "editor" })
}

pub fn close() { @chosen = none }
