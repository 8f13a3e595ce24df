// Chooses how to look for a floor's best tree.
import ./annealing
import ./grouping
import ./levels
import ./subsets
import ./trees { Floor, Tree }

// The floor mustn't lack bins.
pub fn best_tree(floor: Floor) -> Tree {
  found = cheapest(floor)
  grouped = grouping.with_neighbors_together(found)
  if grouped.cost(floor) <= found.cost(floor) { grouped } else { found }
}

fn cheapest(floor: Floor) -> Tree {
  shortest = levels.fewest_handlings(floor)
  if shortest.cost(floor).excess == 0 { return shortest }
  if subsets.can_solve(floor) { subsets.best(floor) } else { annealing.improved(floor, shortest) }
}
