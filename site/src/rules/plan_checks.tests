import ../support/generated { Center, Sketch, Spread }
import ../support/samples
import ../support/slow_model { walk_slowly }
import ./examples
import ./notation

fn is_served_slowly(scheme: Scheme, code: Int) -> Bool {
  scheme.trucks.any((_, truck) => truck.serves.any(it => it.first <= code <= it.last))
}

fn has_no_mistakes_slowly(scheme: Scheme, spread: Spread) -> Bool {
  spread.probes().all(code => {
    outcome = walk_slowly(scheme, code).outcome
    scheme.tables.all((_, table) => table.bins.count(bin => bin.label.any(it => it.has(code))) <= 1)
      and if is_served_slowly(scheme, code) {
        outcome is :delivered(_)
      } else {
        outcome is :unassigned
      }
  })
}

fn passes_with(label: Str, to: Str) -> Bool {
  tables: List<(Text, samples.Bins)> = [("Intake", [("000-899", "Hub"), (label, to)])]
  check_no_mistakes(Flow(samples.scheme_of([("Hub", "000-899"), ("Pacific", "999")], tables, [])))
}

test "the checks of mistakes and deliveries agree with walking each code" (
  sketch: Sketch,
  center: Center,
) {
  (first, second) = (sketch.scheme(), Center { ..center, spread: sketch.spread }.scheme())
  probes = sketch.spread.probes()
  expect check_no_mistakes(Flow(second))
  expect check_no_mistakes(Flow(first)) == has_no_mistakes_slowly(first, sketch.spread)
  for code in probes {
    expect covers(serving.unserved_codes(first), code) != is_served_slowly(first, code)
  }

  for (before, after) in [(first, second), (second, first), (first, first)] {
    expect check_deliveries(Flow(before), Flow(after)) == probes.all(code => {
      :delivered(truck) = walk_slowly(before, code).outcome else return true
      walk_slowly(after, code).truck() == truck
    })
  }
}

expect passes_with("999", "Pacific")
expect not passes_with("99900-99998", "Pacific")
expect not passes_with("998-999", "Pacific")
expect not passes_with("899, 999", "Pacific")
expect not check_no_mistakes(Flow(examples.december()))
expect notation.ranges_text(serving.unserved_codes(samples.with_a_hub())) == "900–999"
