import ../support/generated { Center, Sketch }
import ../support/samples
import ./examples
import ./notation
import ./scheme { TableId }
import ./tally
import ./wording

pub fn planned(scheme: Scheme) -> Scheme { Plan(Flow(scheme)).after.scheme }

// The handlings, the parcels over capacity, and how many tables aren't needed.
fn figures(scheme: Scheme) -> (Int, Int, Int) {
  after = Plan(Flow(scheme)).after
  unneeded = scheme.tables.keys().count(id => not tally.is_in_use(after, id))
  (tally.handlings(after), tally.excess(after), unneeded)
}

expect figures(examples.december()) == (36_580, 0, 2)
expect figures(samples.december_at(8000)) == (36_590, 0, 2)
expect figures(samples.december_at(6500)) == (42_000, 0, 1)
expect figures(samples.december_at(5000)) == (36_590, 2590, 2)

test "two more bins are enough for Intake and East, wherever they're added" {
  var scheme = samples.december_with_just_east()
  (table, handlings) = each((TableId(1), 27_890), (TableId(2), 32_690))
  for lacking in [2, 1] {
    expect Plan(Flow(scheme)) fails Refusal.too_few_bins(lacking)
    scheme.add_bin(table)
  }

  expect figures(scheme).0 == handlings
}

test "a truck with no parcels gets a bin, and the larger table comes first" {
  parcels = [3000, 1500, 1000, 800, 500, 0]
  scheme = samples.unwired([2, 2, 4], 10_000, 6, n => parcels[n - 1])
  plan = Plan(Flow(scheme))
  expect tally.handlings(plan.after) == 11_100
  expect plan.relabelings().map(it => wording.instruction(plan.after.scheme, it)) == [
    "Intake, bin 1: 001 to the Truck 1 truck",
    "Intake, bin 2: 002–006 to the Table 2 table",
    "Table 1, bin 1: 005 to the Truck 5 truck",
    "Table 1, bin 2: 006 to the Truck 6 truck",
    "Table 2, bin 1: 002 to the Truck 2 truck",
    "Table 2, bin 2: 003 to the Truck 3 truck",
    "Table 2, bin 3: 004 to the Truck 4 truck",
    "Table 2, bin 4: 005–006 to the Table 1 table",
  ]
}

test "sixteen trucks take more handlings when the tables have little to spare" {
  var scheme = samples.unwired([4; 5], 20_000, 16, n => 100 * n)
  expect figures(scheme) == (26_600, 0, 0)
  for table in 2..=5 { scheme.set_capacity(TableId(table), 3600) }
  expect figures(scheme) == (27_200, 0, 0)
}

expect figures(samples.thirty_tables()) == (909_194, 0, 5)

test "any table can be the intake" {
  var scheme = examples.december()
  scheme.set_intake(TableId(4))
  expect Plan(Flow(scheme)).after.stream_of(0).route.stops[0].table == TableId(4)
}

test "whatever the scheme, planning again finds nothing better" (sketch: Sketch, center: Center) {
  for given in [sketch.scheme(), center.scheme()] {
    var scheme = copy given
    for id in given.tables.keys() { scheme.add_bin(id) }
    for _ in 0..2 { scheme.add_bin(scheme.intake) }
    scheme = planned(scheme) catch refusal {
      expect refusal == :no_better
      continue
    }

    expect Plan(Flow(scheme)) fails Refusal.no_better
  }
}

test "a plan that saves nothing is offered just if it mends a mistake" {
  (label, to, is_offered) =
    each(("900", "", false), ("900", "Hub", true), ("900", "Intake", true), ("605", "", true))
  var scheme = planned(samples.with_a_hub())
  scheme.set_label(scheme.intake, 3, notation.read_ranges(label))
  scheme.set_wire(scheme.intake, 3, scheme.places().first_where(it => scheme.name_of(it) == to))
  if is_offered {
    expect planned(scheme) == planned(samples.with_a_hub())
  } else {
    expect planned(scheme) fails Refusal.no_better
  }
}

test "a plan is offered if it only frees a table" {
  tables: List<(Text, samples.Bins)> = [("Intake", [("605", "Annex")]), ("Annex", [("605", "Hub")])]
  expect figures(samples.scheme_of([("Hub", "605")], tables, [])) == (0, 0, 1)
}

test "a plan is offered if it ends an overload, though it takes more handlings" {
  var scheme = planned(examples.december())
  for table in 2..=5 { scheme.set_capacity(TableId(table), 6500) }
  expect figures(scheme) == (42_000, 0, 1)
}

test "a plan isn't offered in place of a better scheme that gives a truck two bins" {
  // With one bin each, two of the trucks would have to share a table, and overload it.
  scheme = samples.scheme_of(
    [("Near", "001"), ("Hub", "002-003"), ("Far", "004")],
    [
      ("Intake", [("001-002", "East"), ("003-004", "West")]),
      ("East", [("001", "Near"), ("002", "Hub")]),
      ("West", [("003", "Hub"), ("004", "Far")]),
    ],
    [("001", 6000), ("002-003", 6000), ("004", 6000)],
  )
  expect planned(scheme) fails Refusal.no_better
}

test "a plan is applied only to the scheme that it was made for" {
  var scheme = samples.with_a_hub()
  plan = Plan(Flow(scheme))

  // Chicago comes back with the same id, but now Relief was added first.
  var reordered = copy scheme
  reordered.remove(:truck(TruckId(2)))
  _ = reordered.add_truck(scheme.trucks[TruckId(2)])
  expect reordered == scheme and not plan.apply_to(edit reordered)

  expect plan.apply_to(edit scheme) and scheme == plan.after.scheme
  expect not plan.apply_to(edit scheme)
}
