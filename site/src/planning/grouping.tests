import ./every_tree { SmallOutline, cost_slowly, with_capacity }
import ./levels

expect with_neighbors_together(Tree {
  table_feeders: [none, 0, 0],
  truck_feeders: [2, 1, 0, 2, 1, 2],
}) == Tree { table_feeders: [none, 0, 0], truck_feeders: [1, 1, 0, 2, 2, 2] }

test "grouping leaves a tree with as many handlings and tables" (drawn: SmallOutline) {
  outline = with_capacity(drawn.outline(), 1000)
  if outline.bins_lacking() > 0 { return }
  tree = levels.fewest_handlings(outline)
  expect cost_slowly(outline, with_neighbors_together(tree)) == tree.cost(outline)
}
