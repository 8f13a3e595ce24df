// A press elsewhere saves the field that's being typed in. If that sorted a table's rows at once,
// the release would fall on another row. So they keep their order until the click is over.
import ../rules/flow { Flow }
import ../rules/scheme { Scheme }
import ./desk

var held: Flow? = none

// What to sort rows by. It may be out of date, so their cells mustn't show it.
pub live flow = if @held is some(it) and has_the_same_rows(it.scheme, desk.scheme) {
  it
} else {
  desk.flow
}

fn has_the_same_rows(was: Scheme, now: Scheme) -> Bool {
  was.volumes.size == now.volumes.size and was.tables.keys() == now.tables.keys()
}

// Call this just before a field is saved.
pub fn hold() { @held = @flow }

pub fn let_go() { @held = none }
