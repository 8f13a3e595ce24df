import ../support/generated { Sketch }
import ../support/slow_model { walk_slowly }
import ./examples
import ./notation
import ./scheme { Scheme, Truck }
import ./wording

fn described(scheme: Scheme) -> List<Text> {
  find(Flow(scheme))
    .map(it => "{notation.ranges_text(it.ranges)} ({it.parcels}): {wording.explain(scheme, it)}")
}

test "December has one problem of each kind" {
  expect described(examples.december()) == [
    "889–898 (310): Boards the Denver truck. It's served by Pacific.",
    "006–009 (200): Northeast sends it back to East, so it never leaves.",
    "995–999 (150): No bin at West has it.",
    "690–699 (100): Bins 1 and 2 at Central both have it. The page goes by the upper one.",
  ]
}

test "an unwired bin, and codes that no truck serves, are explained" {
  var scheme = Scheme()
  boston = scheme.add_truck(Truck { name: "Boston", serves: notation.read_ranges("000-099") })
  scheme.set_label(scheme.intake, 0, notation.read_ranges("000-499"))
  scheme.set_wire(scheme.intake, 0, :truck(boston))
  scheme.set_label(scheme.intake, 1, notation.read_ranges("500-999"))
  expect described(scheme) == [
    "100–499 (0): Boards the Boston truck. No truck serves it.",
    "500–999 (0): Bin 2 at Intake isn't wired to anything.",
  ]

  _ = scheme.add_truck(Truck { name: "Albany", serves: notation.read_ranges("120") })
  expect described(scheme)[0].ends_with("Only part of it is served, by Albany.")
}

test "a code that isn't delivered is in just one problem, and one that is, in none" (
  sketch: Sketch,
) {
  scheme = sketch.scheme()
  found = strays(Flow(scheme))
  for code in sketch.spread.probes() {
    route = walk_slowly(scheme, code)
    faults = found.filter(it => codes.covers(it.ranges, code)).map(it => it.fault)
    expect faults == if route.outcome is :delivered(_) { [] } else { [Fault.stray(route)] }
  }
}

test "each pair of bins that share a code is flagged once, at every table" (sketch: Sketch) {
  scheme = sketch.scheme()
  found = overlapping(Flow(scheme))
  for id, table in scheme.tables {
    for code in sketch.spread.probes() {
      holders = table.bins.count(bin => codes.covers(bin.label, code))
      flags = found.count(it => it.table() == id and codes.covers(it.ranges, code))
      expect flags == holders * (holders - 1) / 2
    }
  }
}

test "a bin is marked just when another at its table has one of its codes" (sketch: Sketch) {
  scheme = sketch.scheme()
  found = find(Flow(scheme))
  for id, table in scheme.tables {
    for index, bin in table.bins {
      shares_a_code = sketch.spread.probes().any(code => {
        codes.covers(bin.label, code) and table.bins.count(it => codes.covers(it.label, code)) > 1
      })

      expect found.any(it => it.is_overlap_of(id, index)) == shares_a_code
    }
  }
}

test "the strays come first, with the most parcels at the top" (sketch: Sketch) {
  found = find(Flow(sketch.scheme()))
  for i in 1..found.size {
    if found[i].fault is :stray(_) {
      expect found[i - 1].fault is :stray(_) and found[i - 1].parcels >= found[i].parcels
    }
  }
}
