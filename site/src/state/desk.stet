// The scheme that's being worked on, its history, and all that follows from it.
import extra/undo
import ../drawing/layout { Layout }
import ../rules/flow { Flow }
import ../rules/plans { Plan }
import ../rules/problems { find }
import ../rules/scheme { Scheme, TableId }
import ../rules/suggestions { suggest }
import ./saving

live saved = saving.saved_scheme(on.outside_change: start_over())

pub live scheme = @saved.value
pub live is_unreadable = @saved.is_unreadable

pub live flow = Flow(@scheme)
pub live problems = find(@flow)
pub live suggestions = suggest(@flow)
pub live layout = Layout(@scheme)

var history = undo.History<Scheme>.new(max_steps: 200)

pub live can_undo = @history.can_undo()
pub live can_redo = @history.can_redo()

// Goes up whenever a table's id and a bin's number may have come to mean another bin, or none. A
// wire in hand is dropped then.
pub var numbering = 0

// Goes up when the whole floor is laid out afresh, by opening a scheme or applying a plan. The
// diagram's zoom starts over then.
pub var fresh_starts = 0

// Makes a change as one step that can be undone, and returns what the closure did.
pub fn change<R: Owned>(make_change: fn(edit Scheme) -> R) -> R {
  before = @saved.newest()
  var changed = copy before
  answer = make_change(edit changed)
  if changed != before {
    if before.tables.any((id, table) => has_fewer_bins(changed, id, table.bins.size)) {
      @numbering += 1
    }

    @history.record(before)
    @saved.set(changed)
  }

  answer
}

fn has_fewer_bins(changed: Scheme, id: TableId, count: Int) -> Bool {
  (changed.tables.get(id)?.bins.size else 0) < count
}

pub fn replace_scheme(replacement: Scheme) {
  change(it => it = replacement)
  @numbering += 1
  @fresh_starts += 1
}

// Returns false, and does nothing, if the scheme has changed since the plan was made.
pub fn apply_plan(plan: Plan) -> Bool {
  is_applied = change(it => plan.apply_to(edit it))
  if is_applied { @fresh_starts += 1 }
  is_applied
}

pub fn undo_change() {
  var current = @saved.newest()
  if @history.undo(edit current) { restore(current) }
}

pub fn redo_change() {
  var current = @saved.newest()
  if @history.redo(edit current) { restore(current) }
}

fn restore(version: Scheme) {
  @numbering += 1
  @saved.set(version)
}

// Undoing past another tab's change would erase it, so the history starts over there.
fn start_over() {
  @numbering += 1
  @history.clear()
}
