// Finds the tree with the fewest handlings, and then the fewest tables, whatever the capacities.
//
// Some best tree has its busiest trucks and its largest tables nearest the intake, and no spare bin
// above its last level, since an exchange that makes it so never costs more. So all that's left to
// choose is how many of each level's bins feed tables.
import ./trees { Cost, Outline, Tree, indexes, intake }

// What the rest of the tree costs, and how many tables the next level has.
data Choice { cost: Cost, next_tables: Int }

// The outline mustn't lack bins.
pub fn fewest_handlings(outline: Outline) -> Tree {
  trucks = indexes(outline.parcels.size).sorted_by(truck => -outline.parcels[truck])
  helpers =
    outline.helpers().sorted_by(it => (-outline.tables[it].bins, -outline.tables[it].capacity))
  choices = best_choices(
    outline.tables[intake].bins,
    helpers.map(it => outline.tables[it].bins),
    trucks.map(it => outline.parcels[it]),
  )

  var tree = Tree(outline), level: List<Int> = [intake], tables_placed = 0, trucks_placed = 0
  while not level.is_empty() {
    choice = choices[tables_placed][trucks_placed] else panic("the outline has enough bins")
    bins = bins_in_turn(outline, level)
    level = helpers[tables_placed..tables_placed + choice.next_tables]
    tables_placed += level.size
    for i, feeder in bins {
      if i < level.size {
        tree.table_feeders[level[i]] = feeder
      } else if trucks_placed < trucks.size {
        tree.truck_feeders[trucks[trucks_placed]] = feeder
        trucks_placed += 1
      }
    }
  }

  tree
}

// The table of each of a level's bins. Taking the tables in turn spreads the load among them.
fn bins_in_turn(outline: Outline, level: [Int]) -> List<Int> {
  most_bins = level.map(table => outline.tables[table].bins).max() else 0
  indexes(most_bins).flat_map(bin => level.filter(table => bin < outline.tables[table].bins))
}

// The best way to go on, by how many helpers and how many trucks the levels so far have bins for.
// It's none if the rest of the trucks can't be reached.
fn best_choices(at_intake: Int, bins: [Int], parcels: [Int]) -> List<List<Choice?>> {
  parcels_after = List.filled_by(parcels.size + 1, trucks => parcels[trucks..].sum())
  var choices = List.filled(bins.size + 1, List<Choice?>.filled(parcels.size + 1, none))
  for tables in reverse 0..=bins.size {
    for_trucks = at_intake + bins[..tables].sum() - tables
    for trucks in 0..=parcels.size {
      if for_trucks >= parcels.size {
        choices[tables][trucks] = Choice { cost: Cost {}, next_tables: 0 }
        continue
      }

      for next_tables in 1..=min(for_trucks - trucks, bins.size - tables) {
        placed = for_trucks - next_tables
        rest = choices[tables + next_tables][placed] else continue
        cost = rest.cost.plus(Cost { handlings: parcels_after[placed], tables: next_tables })
        if choices[tables][trucks] is some(best) and best.cost <= cost { continue }
        choices[tables][trucks] = Choice { cost, next_tables }
      }
    }
  }

  choices
}
