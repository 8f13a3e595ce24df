import ./every_tree { SmallFloor, best_slowly, cost_slowly }
import ./trees { Room }

test "no tree is better" (drawn: SmallFloor) {
  set_time_limit(120s)
  floor = drawn.floor()
  if floor.bins_lacking() > 0 { return }
  expect cost_slowly(floor, best(floor)) == best_slowly(floor)
}

// The intake has four bins, and the other tables have three.
fn december_at(capacity: Int) -> Cost? {
  floor = Floor {
    tables: [4, 3, 3, 3, 3].map(bins => Room { bins, capacity }),
    parcels: [1800, 6000, 1200, 2800, 3900, 2000, 890, 5410],
  }

  cost_slowly(floor, best(floor))
}

expect december_at(10_000) == Cost { handlings: 12_580, tables: 2 }
expect december_at(8000) == Cost { handlings: 12_590, tables: 2 }
expect december_at(6500) == Cost { handlings: 18_000, tables: 3 }
expect december_at(5000) == Cost { excess: 2590, handlings: 12_590, tables: 2 }

test "five tables and eight trucks, with any number of bins at the intake or a helper" {
  set_time_limit(120s)
  floor = Floor {
    tables: [(each(1, 2, 5), 0), (each(2, 7, 40), 70), (3, 200), (4, 45), (2, 110)].map(
      ((bins, capacity)) => Room { bins, capacity }
    ),
    parcels: [31, 7, 52, 0, 19, 44, 12, 26],
  }

  expect best_slowly(floor) is some(cost) and cost_slowly(floor, best(floor)) == cost
}
