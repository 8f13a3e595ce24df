import ./every_tree { SmallFloor, cost_slowly, with_capacity }
import ./levels

expect with_neighbors_together(Tree {
  table_feeders: [none, 0, 0],
  truck_feeders: [2, 1, 0, 2, 1, 2],
}) == Tree { table_feeders: [none, 0, 0], truck_feeders: [1, 1, 0, 2, 2, 2] }

test "grouping leaves a tree with as many handlings and tables" (drawn: SmallFloor) {
  floor = with_capacity(drawn.floor(), 1000)
  if floor.bins_lacking() > 0 { return }
  tree = levels.fewest_handlings(floor)
  expect cost_slowly(floor, with_neighbors_together(tree)) == tree.cost(floor)
}
