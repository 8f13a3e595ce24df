// Keeps the rows of the volumes and the workload in order until a click is over.
//
// A press elsewhere saves the field that's being typed in. If that sorted the rows at once, the
// release would fall on another row. So:
// - An Entry calls `before_save`, which holds the flow as it was.
// - The two tables sort by `flow_to_sort_by`, and fill their cells from the desk.
// - The page calls `after_click` and `after_key`, which let the flow go.
// - A field in one of the rows calls `click_on_field`, so that a click on it keeps the hold.
import ../rules/flow { Flow }
import ../rules/scheme { Scheme }
import ./desk

var held: Flow? = none

// It may be out of date, so no cell may show it.
pub live flow_to_sort_by = if @held is some(it) and has_the_same_rows(it.scheme, desk.scheme) {
  it
} else {
  desk.flow
}

fn has_the_same_rows(was: Scheme, now: Scheme) -> Bool {
  was.volumes.size == now.volumes.size and was.tables.keys() == now.tables.keys()
}

pub fn before_save() { @held = @flow_to_sort_by }

pub fn after_click() { @held = none }

// These two keys save a field too, and then there's no click to wait for.
pub fn after_key(released: KeyEvent) {
  if released.key is "Enter" | "Tab" { @held = none }
}

// This may be the first half of a double click, whose second half has to find the same row. So the
// click is kept from the page, and from `after_click`.
pub fn click_on_field(click: PointerEvent) { click.stop_propagation() }
