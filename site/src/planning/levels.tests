import ./every_tree { SmallOutline, best_slowly, cost_slowly, even_outline, with_capacity }
import ./trees { Room }

test "no tree has fewer handlings, or as few with fewer tables" (drawn: SmallOutline) {
  set_time_limit(120s)
  outline = with_capacity(drawn.outline(), 1000)
  if outline.bins_lacking() > 0 { return }
  tree = fewest_handlings(outline)
  expect cost_slowly(outline, tree) == tree.cost(outline)
    and tree.cost(outline) == best_slowly(outline)
}

test "the larger table goes nearer the intake, and a truck with no parcels still gets a bin" {
  outline = Outline {
    tables: [2, 2, 4].map(bins => Room { bins, capacity: 10_000 }),
    parcels: [3000, 1500, 1000, 800, 500, 0],
  }

  expect fewest_handlings(outline)
    == Tree { table_feeders: [none, 2, 0], truck_feeders: [0, 2, 2, 2, 1, 1] }
}

test "thirty tables and a hundred trucks get the fewest handlings" {
  outline = even_outline(30, Room { bins: 5, capacity: 1_000_000 }, 100, n => n * n)
  expect cost_slowly(outline, fewest_handlings(outline))
    == Cost { handlings: 909_194 - outline.parcels.sum(), tables: 24 }
}
