import ../support/generated { Center, Sketch, Spread }
import ../support/samples
import ../support/slow_model { walk_slowly }
import ./examples
import ./notation

fn is_served_slowly(scheme: Scheme, code: Int) -> Bool {
  scheme.trucks.any((_, truck) => truck.serves.any(it => it.first <= code <= it.last))
}

fn is_sound_slowly(scheme: Scheme, spread: Spread) -> Bool {
  spread.probes().all(code => {
    outcome = walk_slowly(scheme, code).outcome
    scheme.tables.all((_, table) => table.bins.count(bin => bin.label.any(it => it.has(code))) <= 1)
      and if is_served_slowly(scheme, code) {
        outcome is :delivered(_)
      } else {
        outcome is :unassigned
      }
  })
}

test "the checks agree with walking each code" (sketch: Sketch, center: Center) {
  (first, second) = (sketch.scheme(), Center { ..center, spread: sketch.spread }.scheme())
  probes = sketch.spread.probes()
  expect check(Flow(second)) and check(Flow(first)) == is_sound_slowly(first, sketch.spread)
  for code in probes {
    expect covers(unserved_codes(first), code) != is_served_slowly(first, code)
  }

  for (before, after) in [(first, second), (second, first), (first, first)] {
    expect check_deliveries(Flow(before), Flow(after)) == probes.all(code => {
      :delivered(truck) = walk_slowly(before, code).outcome else return true
      walk_slowly(after, code).truck() == truck
    })
  }
}

fn is_sound_with(label: Str, to: Str) -> Bool {
  tables: List<(Text, samples.Bins)> = [("Intake", [("000-899", "Hub"), (label, to)])]
  check(Flow(samples.scheme_of([("Hub", "000-899"), ("Pacific", "999")], tables, [])))
}

expect is_sound_with("999", "Pacific")
expect not is_sound_with("99900-99998", "Pacific")
expect not is_sound_with("998-999", "Pacific")
expect not is_sound_with("899, 999", "Pacific")
expect not check(Flow(examples.december()))
expect notation.ranges_text(unserved_codes(samples.with_a_hub())) == "900–999"
