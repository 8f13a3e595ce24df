import ../rules/examples
import ../rules/notation
import ../rules/route { Stop }
import ../rules/scheme { Truck, TruckId }
import ../support/describing { bins_at }
import ../support/generated { Center, Sketch, Spread }
import ../support/samples
import ../support/slow_model { walk_slowly }

// A code that's delivered keeps its truck. Any other gets the first of those that serve it and have
// the fewest codes.
fn truck_slowly(scheme: Scheme, spread: Spread, code: Int) -> TruckId? {
  if walk_slowly(scheme, code).outcome is :delivered(id) { return id }
  var best: (TruckId, Int)? = none
  for id, truck in scheme.trucks {
    parts = spread.parts().filter(part => truck.serves.any(it => it.has(part.first)))
    count = parts.sum(part => part.last - part.first + 1)
    if parts.any(it => it.has(code)) and count < (best?.1 else 100_001) { best = (id, count) }
  }

  best?.0
}

fn expect_a_true_draft(take today: Scheme, spread: Spread) {
  var scheme = today
  drafted = draft(Flow(scheme)) catch refusal {
    :too_few_bins(count) = refusal else panic("these trucks serve codes")
    for _ in 0..count { scheme.add_bin(scheme.intake) }
    draft(Flow(scheme))
  }

  routes = spread.probes().map(code => (code, walk_slowly(drafted, code)))
  for (code, route) in routes {
    expect route.outcome == match truck_slowly(scheme, spread, code) {
      some(id) => :delivered(id)
      none => :unassigned
    }
  }

  // One bin goes to each place that mail reaches, and none to any other.
  bins = drafted.tables.values().flat_map(it => it.bins)
  for place in drafted.places() {
    is_fed = routes.any(((_, route)) => match place {
      :table(id) => id != drafted.intake and route.visits(id)
      :truck(id) => route.truck() == id
    })

    expect bins.count(bin => bin.wire == place) == Int(is_fed)
  }

  for id, table in drafted.tables {
    for index, bin in table.bins {
      expect bin.label == codes.tidied(bin.label) and bin.label.is_empty() == (bin.wire is none)
      for (code, route) in routes {
        expect codes.covers(bin.label, code) == route.stops.has(Stop { table: id, bin: index })
      }
    }
  }

  expect draft(Flow(drafted)) == drafted
}

test "December's busiest trucks go direct, and a wire that's still wanted stays on its bin" {
  drafted = draft(Flow(examples.december()))
  expect bins_at(drafted, "Intake") == [
    "000–069, 150–399, 700–888 to East",
    "070–149 to New York",
    "400–699 to Chicago",
    "889–999 to Pacific",
  ]
  expect bins_at(drafted, "East") == [
    "000–005, 010–069, 150–269, 800–888 to Northeast",
    "700–799 to Dallas",
    "006–009, 270–399 to Atlanta",
  ]
  for table in ["Central", "West"] {
    expect bins_at(drafted, table) == ["spare", "spare", "spare"]
  }
}

test "among plans that tie, neighboring areas share a table" {
  expect bins_at(draft(Flow(samples.unwired([3; 4], 10_000, 9, n => 100 + n))), "Intake")
    == ["001–003 to Table 1", "004–006 to Table 2", "007–009 to Table 3"]
}

test "a delivered code keeps its truck, and another goes to the first of those that serve fewest" {
  expect bins_at(draft(Flow(samples.with_a_hub())), "Intake")
    == ["000–599, 605, 610–899 to Hub", "600–604, 606–609 to Chicago", "spare", "spare"]
}

test "a tie goes by when the trucks were added, and not by their ids or how they're written" {
  var scheme = samples.with_a_hub()
  scheme.remove(:truck(TruckId(2)))
  twice = notation.read_ranges("600-609") + notation.read_ranges("600-605")
  scheme.set_served(TruckId(3), twice)
  expect scheme.add_truck(Truck { name: "Late", serves: twice[..1] }) == TruckId(2)
  expect bins_at(draft(Flow(scheme)), "Intake")[1] == "600–604, 606–609 to Relief"
}

test "there's no draft without a served code, or with too few bins" {
  var scheme = Scheme(bin_count: 0)
  expect draft(Flow(scheme)) fails Refusal.nothing_served
  truck = scheme.add_truck(Truck { name: "Hub", serves: [] })
  expect draft(Flow(scheme)) fails Refusal.nothing_served
  scheme.set_served(truck, notation.read_ranges("605"))
  _ = scheme.add_table("Annex")
  expect draft(Flow(scheme)) fails Refusal.too_few_bins(1)
}

test "a draft mends any mistakes, and labels each bin with just its codes" (sketch: Sketch) {
  expect_a_true_draft(sketch.scheme(), sketch.spread)
}

test "a draft keeps a correct scheme's trucks, and labels each bin with just its codes" (
  center: Center,
) {
  expect_a_true_draft(center.scheme(), center.spread)
}
