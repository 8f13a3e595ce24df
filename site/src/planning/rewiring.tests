import ./every_tree { SmallOutline, cost_slowly }
import ./levels

type Seat = Int where 0 <= it <= 4
type Node = Int where 0 <= it <= 12

type Step = trade(Node, Node) | shift(Node, Seat) | open(Seat, Node, Node) | reseat(Seat, Seat)

fn Step.move_in(self, rewiring: Rewiring) -> Move {
  (seats, nodes) = (rewiring.seat_count(), rewiring.node_count())
  match self {
    :trade(node, other) => :trade(node % nodes, other % nodes)
    :shift(node, seat) => :shift(node % nodes, seat % seats)
    :open(seat, node, other) => :open(seat % seats, node % nodes, other % nodes)
    :reseat(seat, other) => :reseat(seat % seats, other % seats)
  }
}

test "every move leaves a tree with its true cost, and can be taken back" (
  drawn: SmallOutline,
  steps: [(Step, Bool); 60],
) {
  outline = drawn.outline()
  if outline.bins_lacking() > 0 { return }
  var rewiring = Rewiring(outline, levels.fewest_handlings(outline))
  expect rewiring.tree(outline) == levels.fewest_handlings(outline)
  for (step, is_kept) in steps {
    before = rewiring.tree(outline)
    is_made = rewiring.make(step.move_in(rewiring))
    if is_made and not is_kept { rewiring.take_back() }
    tree = rewiring.tree(outline)
    expect (is_made and is_kept) or tree == before
    expect cost_slowly(outline, tree) == rewiring.cost
    for table, feeder in tree.table_feeders {
      fed = tree.table_feeders.count(it => it == table)
        + tree.truck_feeders.count(it => it == table)
      expect feeder is none or fed >= 2
    }
  }
}
