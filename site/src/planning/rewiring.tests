import ./every_tree { SmallFloor, cost_slowly }
import ./levels

type Seat = Int where 0 <= it <= 4
type Node = Int where 0 <= it <= 12

type Step = trade(Node, Node) | shift(Node, Seat) | open(Seat, Node, Node) | reseat(Seat, Seat)

fn Step.move_in(self, rewiring: Rewiring) -> Move {
  (seats, nodes) = (rewiring.seat_count(), rewiring.node_count())
  match self {
    :trade(node, other) => :trade(node % nodes, other % nodes)
    :shift(node, seat) => :shift(node % nodes, seat % seats)
    :open(seat, node, other) => :open(seat % seats, node % nodes, other % nodes)
    :reseat(seat, other) => :reseat(seat % seats, other % seats)
  }
}

test "every move leaves a tree with its true cost, and can be taken back" (
  drawn: SmallFloor,
  steps: [(Step, Bool); 60],
) {
  floor = drawn.floor()
  if floor.bins_lacking() > 0 { return }
  var rewiring = Rewiring(floor, levels.fewest_handlings(floor))
  expect rewiring.tree(floor) == levels.fewest_handlings(floor)
  for (step, is_kept) in steps {
    before = rewiring.tree(floor)
    is_made = rewiring.make(step.move_in(rewiring))
    if is_made and not is_kept { rewiring.take_back() }
    tree = rewiring.tree(floor)
    expect (is_made and is_kept) or tree == before
    expect cost_slowly(floor, tree) == rewiring.cost
    for table, feeder in tree.table_feeders {
      fed = tree.table_feeders.count(it => it == table)
        + tree.truck_feeders.count(it => it == table)
      expect feeder is none or fed >= 2
    }
  }
}
