import ./every_tree { SmallOutline, best_slowly, cost_slowly }
import ./trees { Room }

// The intake has four bins, and the other tables have three.
fn december_at(capacity: Int) -> Cost? {
  outline = Outline {
    tables: [4, 3, 3, 3, 3].map(bins => Room { bins, capacity }),
    parcels: [1800, 6000, 1200, 2800, 3900, 2000, 890, 5410],
  }

  cost_slowly(outline, best(outline))
}

test "no tree is better than the one that the subsets give" (drawn: SmallOutline) {
  set_time_limit(120s)
  outline = drawn.outline()
  if outline.bins_lacking() > 0 { return }
  expect cost_slowly(outline, best(outline)) == best_slowly(outline)
}

expect december_at(10_000) == Cost { handlings: 12_580, tables: 2 }
expect december_at(8000) == Cost { handlings: 12_590, tables: 2 }
expect december_at(6500) == Cost { handlings: 18_000, tables: 3 }
expect december_at(5000) == Cost { excess: 2590, handlings: 12_590, tables: 2 }

test "five tables and eight trucks get their best tree, with few bins or many" {
  set_time_limit(120s)
  outline = Outline {
    tables: [(each(1, 2, 5), 0), (each(2, 7, 40), 70), (3, 200), (4, 45), (2, 110)].map(
      ((bins, capacity)) => Room { bins, capacity }
    ),
    parcels: [31, 7, 52, 0, 19, 44, 12, 26],
  }

  expect best_slowly(outline) is some(cost) and cost_slowly(outline, best(outline)) == cost
}
