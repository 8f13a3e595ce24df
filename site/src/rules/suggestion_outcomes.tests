// A suggestion changes only labels and wires, adds no overlap, and changes no code's outcome.
import ../support/generated { OneOfFive, OneOfThree, Sketch }
import ../support/samples
import ../support/slow_model { pairs_sharing, walk_slowly }
import ./examples
import ./flow { Flow }
import ./notation
import ./scheme { Scheme, TableId, TruckId }
import ./suggestion_checks { check_outcomes }
import ./suggestions { suggest }

const intake = TableId(1)
const east = TableId(2)
const central = TableId(3)
const new_york = TruckId(2)

fn allows(change: fn(edit Scheme)) -> Bool {
  check_outcomes(Flow(examples.december()), Flow(samples.december_after(change)))
}

fn send_direct(edit scheme: Scheme, label: Str, others: Str) {
  scheme.set_label(intake, 0, notation.read_ranges(others))
  scheme.set_label(intake, 3, notation.read_ranges(label))
  scheme.set_wire(intake, 3, :truck(new_york))
}

test "a shortcut to the same truck is allowed" {
  expect allows(it => send_direct(edit it, "070-149", "000-069, 150-399"))
}

test "a shortcut that takes one code too many, or drops one, is refused" {
  expect not allows(it => send_direct(edit it, "07000-15000", "000-069, 15001-39999"))
  expect not allows(it => send_direct(edit it, "07000-14998", "000-069, 150-399"))
}

test "an extra bin, an extra table or a different truck is refused" {
  expect not allows(it => it.add_bin(intake))
  expect not allows(it => _ = it.add_table("Overflow"))
  expect not allows(it => it.set_served(new_york, []))
}

test "other volumes, another capacity or another name is refused" {
  expect not allows(it => it.volumes = [])
  expect not allows(it => it.volumes[3].parcels -= 1)
  expect not allows(it => it.set_capacity(east, 12_000))
  expect not allows(it => _ = it.rename(:table(east), "Seaboard"))
}

test "a table can't be removed, or a bin, even if no mail uses it" {
  var before = examples.december()
  unused = before.add_table("Overflow")
  var after = before
  after.remove(:table(unused))
  expect not check_outcomes(Flow(before), Flow(after))
  expect not allows(it => it.remove_bin(intake, 3))
}

test "mail can't be made to start at another table, though it would skip a handling" {
  var before = examples.december()
  dock = before.add_table("Dock")
  before.set_label(dock, 0, notation.read_ranges("000-999"))
  before.set_wire(dock, 0, :table(intake))
  before.set_intake(dock)
  var after = before
  after.set_intake(intake)
  expect not check_outcomes(Flow(before), Flow(after))
}

test "looping mail can't be dropped on the floor to save its handlings" {
  expect not allows(it => it.set_label(intake, 0, notation.read_ranges("000-005, 010-399")))
}

test "a new overlap is refused, even where a larger one goes away" {
  expect allows(it => it.set_label(central, 1, notation.read_ranges("700-799")))
  expect not allows(it => it.set_label(central, 1, notation.read_ranges("400, 700-799")))
  expect not allows(it => {
    it.set_label(central, 1, notation.read_ranges("700-799"))
    it.set_label(central, 2, notation.read_ranges("69999"))
  })
}

test "a rewired bin is allowed just when no code changes truck" (sketch: Sketch, to: OneOfThree) {
  before = sketch.scheme()
  var after = before
  after.set_wire(intake, 0, :truck(TruckId(to)))
  is_harmless = sketch.spread.probes().all(code => {
    walk_slowly(before, code).truck() == walk_slowly(after, code).truck()
  })

  expect check_outcomes(Flow(before), Flow(after)) == is_harmless
}

test "no suggestion changes an outcome, adds a bin or adds an overlap" (
  sketch: Sketch,
  spare_at: List<OneOfFive>,
) {
  scheme = sketch.busy_scheme(spare_at)
  for suggestion in suggest(Flow(scheme)) {
    for code in sketch.spread.probes() {
      expect walk_slowly(suggestion.after, code).outcome == walk_slowly(scheme, code).outcome
      shared_before = pairs_sharing(scheme, code)
      expect pairs_sharing(suggestion.after, code).all(pair => shared_before.has(pair))
    }

    for id, table in scheme.tables {
      expect suggestion.after.tables[id].bins.size == table.bins.size
    }

    expect suggestion.loads.sum(it => it.before - it.after) == suggestion.handlings_saved
  }
}
