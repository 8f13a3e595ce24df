// The table or truck that's open in the editor.
import ../rules/scheme { Place, TableId }
import ./desk

var chosen: Place? = none

// Undo or another tab may have taken it away.
pub live place: Place? = if @chosen is some(it) and desk.scheme.has(it) { it } else { none }

pub fn open(target: Place) {
  @chosen = target
  Window.focus("editor")
}

pub fn open_bin(id: TableId, bin: Size) {
  @chosen = :table(id)
  Window.focus("label-{bin}")
}

pub fn close() { @chosen = none }
