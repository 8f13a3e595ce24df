import random
import ./every_tree { SmallOutline, best_slowly, cost_slowly, even_outline }
import ./rewiring { Rewiring }
import ./trees { Cost, Room }

fn sixteen_trucks_at(capacity: Int) -> Cost? {
  outline = even_outline(5, Room { bins: 4, capacity }, 16, n => 100 * n)
  cost_slowly(outline, best_tree(outline))
}

// Each table has room for just 2% more than it handles in a hidden tree, which is nearly the
// shortest.
fn with_a_hidden_tree(seed: Int) -> Outline {
  var rng = random.new(seed)
  var outline = Outline {
    tables: List.filled_by(30, _ => Room { bins: 3 + rng.below(6), capacity: 0 }),
    parcels: List.filled_by(100, _ => rng.below(60).pow(2)),
  }

  var hidden = Rewiring(outline, levels.fewest_handlings(outline))
  for _ in 0..20_000 {
    (handlings, nodes) = (hidden.cost.handlings, hidden.node_count())
    is_made = hidden.make(:trade(rng.below(nodes), rng.below(nodes)))
    if is_made and hidden.cost.handlings > handlings { hidden.take_back() }
  }

  tree = hidden.tree(outline)
  for truck in 0..100 {
    for table in tree.way_back(truck) { outline.tables[table].capacity += outline.parcels[truck] }
  }

  for edit table in outline.tables { table.capacity += table.capacity / 50 }
  outline
}

test "a small floor gets its best tree" (drawn: SmallOutline) {
  set_time_limit(120s)
  outline = drawn.outline()
  if outline.bins_lacking() > 0 { return }
  expect cost_slowly(outline, best_tree(outline)) == best_slowly(outline)
}

test "sixteen trucks are spread evenly over tables that have little to spare" {
  set_time_limit(120s)
  expect sixteen_trucks_at(20_000) == Cost { handlings: 13_000, tables: 4 }
  expect sixteen_trucks_at(3600) == Cost { handlings: 13_600, tables: 4 }
  expect sixteen_trucks_at(3400) == Cost { handlings: 13_600, tables: 4 }
}

test "annealing finds the best tree, on a floor that's small enough to know it" {
  set_time_limit(120s)
  var rng = random.new(each(0..6))
  outline = Outline {
    tables: List.filled_by(5, _ => Room { bins: 3 + rng.below(2), capacity: rng.below(2000) }),
    parcels: List.filled_by(8, _ => rng.below(1000)),
  }

  expect cost_slowly(outline, annealing.improved(outline, levels.fewest_handlings(outline)))
    == best_slowly(outline)
}

test "a large floor with little to spare isn't overloaded" {
  set_time_limit(120s)
  outline = with_a_hidden_tree(each(1, 2))
  expect levels.fewest_handlings(outline).cost(outline).excess > 0
  expect cost_slowly(outline, best_tree(outline))?.excess == 0
}

test "a floor gets the same tree each time, though many tie" {
  set_time_limit(120s)
  outline = even_outline(7, Room { bins: 3, capacity: 25 }, 12, _ => 10)
  expect best_tree(outline) == best_tree(outline)
}
