// Chooses how to look for a floor's best tree.
import ./annealing
import ./levels
import ./subsets
import ./trees { Floor, Tree }

// The floor mustn't lack bins.
pub fn best_tree(floor: Floor) -> Tree {
  shortest = levels.fewest_handlings(floor)
  if shortest.cost(floor).excess == 0 { return shortest }
  if subsets.can_solve(floor) { subsets.best(floor) } else { annealing.improved(floor, shortest) }
}
