// The scheme that's being worked on, which the browser keeps, and all that follows from it.
import storage
import extra/undo
import ../drawing/layout { Layout }
import ../rules/examples
import ../rules/flow { Flow }
import ../rules/problems { find }
import ../rules/scheme { Scheme }
import ../rules/suggestions { suggest }

var history = undo.History<Scheme>.new(max_steps: 200)

// Undoing past another tab's change would erase it, so the history starts over there.
live saved = storage.slot("scheme", examples.december(), on.outside_change: @history.clear())

pub live scheme = @saved.value
pub live flow = Flow(@scheme)
pub live problems = find(@flow)
pub live suggestions = suggest(@flow)
pub live layout = Layout(@scheme)
pub live is_unreadable = @saved.is_unreadable
pub live can_undo = @history.can_undo()
pub live can_redo = @history.can_redo()

// Makes a change as one step that can be undone, and returns what the closure did.
pub fn change<R: Owned>(make_change: fn(edit Scheme) -> R) -> R {
  before = newest()
  var changed = copy before
  answer = make_change(edit changed)
  if changed != before {
    @history.record(before)
    @saved.set(changed)
  }

  answer
}

pub fn undo_change() {
  var current = newest()
  if @history.undo(edit current) { @saved.set(current) }
}

pub fn redo_change() {
  var current = newest()
  if @history.redo(edit current) { @saved.set(current) }
}

// Another tab may have saved a moment ago.
fn newest() -> Scheme {
  @saved.read_again()
  @scheme
}
