import ./every_tree { SmallFloor, best_slowly, cost_slowly, even_floor, with_capacity }
import ./trees { Room }

test "no tree has fewer handlings, or as few with fewer tables" (drawn: SmallFloor) {
  set_time_limit(120s)
  floor = with_capacity(drawn.floor(), 1000)
  if floor.bins_lacking() > 0 { return }
  tree = fewest_handlings(floor)
  expect cost_slowly(floor, tree) == tree.cost(floor) and tree.cost(floor) == best_slowly(floor)
}

test "the larger table goes nearer the intake, and a truck with no parcels still gets a bin" {
  floor = Floor {
    tables: [2, 2, 4].map(bins => Room { bins, capacity: 10_000 }),
    parcels: [3000, 1500, 1000, 800, 500, 0],
  }

  expect fewest_handlings(floor)
    == Tree { table_feeders: [none, 2, 0], truck_feeders: [0, 2, 2, 2, 1, 1] }
}

test "thirty tables and a hundred trucks" {
  floor = even_floor(30, Room { bins: 5, capacity: 1_000_000 }, 100, n => n * n)
  expect cost_slowly(floor, fewest_handlings(floor))
    == Cost { handlings: 909_194 - floor.parcels.sum(), tables: 24 }
}
