// Chooses how to look for a floor's best tree.
import ./annealing
import ./grouping
import ./levels
import ./subsets
import ./trees { Outline, Tree }

// The outline mustn't lack bins.
pub fn best_tree(outline: Outline) -> Tree {
  found = cheapest(outline)
  grouped = grouping.with_neighbors_together(found)
  if grouped.cost(outline) <= found.cost(outline) { grouped } else { found }
}

fn cheapest(outline: Outline) -> Tree {
  shortest = levels.fewest_handlings(outline)
  if shortest.cost(outline).excess == 0 { return shortest }
  if subsets.can_solve(outline) {
    subsets.best(outline)
  } else {
    annealing.improved(outline, shortest)
  }
}
