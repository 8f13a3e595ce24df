// Puts neighboring trucks at the same tables, which makes for short labels.
import ./trees { Tree }

type Node = table(Int) | truck(Int)

// The trucks have to be in the order of their codes. Each stays as far from the intake as it was,
// and each table fills as many bins, so only the loads change.
pub fn with_neighbors_together(tree: Tree) -> Tree {
  var grouped = tree
  depths = trees.indexes(tree.truck_feeders.size).map(truck => tree.way_back(truck).size)
  for depth in reverse 2..=(depths.max() else 0) {
    // The level's nodes, in the order of their first trucks, and what feeds each.
    var feeders = Map<Node, Int>()
    for truck, truck_depth in depths {
      if truck_depth < depth { continue }
      way = grouped.way_back(truck)
      at = truck_depth - depth
      feeders[if at == 0 { :truck(truck) } else { :table(way[at - 1]) }] = way[at]
    }

    bins = feeders.values().sorted()
    for i, node in feeders.keys() {
      match node {
        :table(table) => grouped.table_feeders[table] = bins[i]
        :truck(truck) => grouped.truck_feeders[truck] = bins[i]
      }
    }
  }

  grouped
}
