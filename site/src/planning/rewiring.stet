// A tree that's quick to change and to change back, and that keeps its cost up to date.
//
// Its nodes are the seats, and then the trucks. A seat is a place in the tree for a table, so two
// tables can change places while the wires stay put. The intake has the first, and keeps it.
import ./trees { Cost, Outline, Room, Tree, intake }

// What feeds the intake, or a seat that's not in use.
const nowhere = -1

// Each move names nodes or seats, and may turn out to be impossible.
pub type Move =
  // Two nodes change bins.
  | trade(node: Int, other: Int)
  // A node goes to a spare bin.
  | shift(node: Int, seat: Int)
  // A table that's not in use takes the first node's bin, and sorts the mail of both nodes.
  | open(seat: Int, node: Int, other: Int)
  // Two tables change seats.
  | reseat(seat: Int, other: Int)

type Change = rewired(node: Int, was: Int) | reseated(seat: Int, other: Int)

pub type Rewiring {
  tables: List<Int>,
  rooms: List<Room>,
  feeders: List<Int>,
  loads: List<Int>,
  bins_used: List<Int>,
  pub readonly cost: Cost = Cost {},
  changes: List<Change> = [],
}

pub fn Rewiring.new(outline: Outline, tree: Tree) -> Rewiring {
  tables = [intake] + outline.helpers()
  seat_of = Map.of(trees.indexes(tables.size), seat => (tables[seat], seat))
  var rewiring = Rewiring {
    tables,
    rooms: tables.map(table => outline.tables[table]),
    feeders: List.filled(tables.size + outline.parcels.size, nowhere),
    loads: List.filled(tables.size, 0) + outline.parcels,
    bins_used: List.filled(tables.size, 0),
  }

  for node, feeder in tables.map(it => tree.table_feeders[it])
      + tree.truck_feeders.map(it => some(it)) {
    if feeder is some(table) { rewiring.connect(node, seat_of[table]) }
  }

  rewiring
}

pub fn Rewiring.tree(self, outline: Outline) -> Tree {
  var tree = Tree(outline)
  for node, seat in @feeders {
    if seat == nowhere { continue }
    if node < @seat_count() {
      tree.table_feeders[@tables[node]] = @tables[seat]
    } else {
      tree.truck_feeders[node - @seat_count()] = @tables[seat]
    }
  }

  tree
}

pub fn Rewiring.seat_count(self) -> Int { @tables.size }
pub fn Rewiring.node_count(self) -> Int { @feeders.size }
pub fn Rewiring.is_in_use(self, node: Int) -> Bool { node == intake or @feeders[node] != nowhere }

// Returns false, and does nothing, if the move is impossible.
pub fn Rewiring.make(edit self, move: Move) -> Bool {
  @changes.clear()
  is_made = match move {
    :trade(node, other) => @trade(node, other)
    :shift(node, seat) => @shift(node, seat)
    :open(seat, node, other) => @open(seat, node, other)
    :reseat(seat, other) => @reseat(seat, other)
  }

  if not is_made { @take_back() }
  is_made
}

// Undoes the last move.
pub fn Rewiring.take_back(edit self) {
  while @changes.pop() is some(change) {
    match change {
      :rewired(node, was) => @connect(node, was)
      :reseated(seat, other) => @swap_tables(seat, other)
    }
  }
}

fn Rewiring.trade(edit self, node: Int, other: Int) -> Bool {
  if not @are_apart(node, other) or @feeders[node] == @feeders[other] { return false }
  seat = @feeders[node]
  @rewire(node, @feeders[other])
  @rewire(other, seat)
  true
}

fn Rewiring.shift(edit self, node: Int, seat: Int) -> Bool {
  from = @feeders[node]
  if from == nowhere or from == seat or not @is_in_use(seat) { return false }
  if @bins_used[seat] >= @rooms[seat].bins or @is_under(seat, node) { return false }
  @rewire(node, seat)
  @close_if_idle(from)
  true
}

fn Rewiring.open(edit self, seat: Int, node: Int, other: Int) -> Bool {
  if @is_in_use(seat) or not @are_apart(node, other) { return false }
  @rewire(seat, @feeders[node])
  @rewire(node, seat)
  @shift(other, seat)
}

// A table that has too few bins for its new seat hands the rest over to the other.
fn Rewiring.reseat(edit self, seat: Int, other: Int) -> Bool {
  if seat == intake or other == intake or not @is_in_use(seat) { return false }
  if @rooms[seat] == @rooms[other] { return false }
  @swap_tables(seat, other)
  @changes.push(:reseated(seat, other))
  @hand_over(seat, other) and @hand_over(other, seat)
}

fn Rewiring.hand_over(edit self, seat: Int, other: Int) -> Bool {
  if @bins_used[seat] <= @rooms[seat].bins { return true }
  if not @is_in_use(other) { @rewire(other, seat) }
  while @bins_used[seat] > @rooms[seat].bins {
    @rewire(@lightest_at(seat, other) else return false, other)
  }

  true
}

// The lightest node that the seat feeds, leaving out any that leads to `other`.
fn Rewiring.lightest_at(self, seat: Int, other: Int) -> Int? {
  var lightest: Int? = none
  for node, feeder in @feeders {
    if feeder != seat or @is_under(other, node) { continue }
    if lightest is some(it) and @loads[it] <= @loads[node] { continue }
    lightest = node
  }

  lightest
}

// A table that's down to one bin sorts nothing.
fn Rewiring.close_if_idle(edit self, seat: Int) {
  if seat == intake or @bins_used[seat] != 1 { return }
  @rewire(@feeders.find(seat) else panic("one bin is in use"), @feeders[seat])
  @rewire(seat, nowhere)
}

// Whether both nodes have a bin, and neither's mail passes the other.
fn Rewiring.are_apart(self, node: Int, other: Int) -> Bool {
  @feeders[node] != nowhere
    and @feeders[other] != nowhere
    and not @is_under(node, other)
    and not @is_under(other, node)
}

fn Rewiring.is_under(self, node: Int, top: Int) -> Bool {
  if top >= @seat_count() { return node == top }
  var at = node
  while at != top and at != nowhere { at = @feeders[at] }
  at == top
}

fn Rewiring.rewire(edit self, node: Int, seat: Int) {
  @changes.push(:rewired(node, @feeders[node]))
  @connect(node, seat)
}

fn Rewiring.connect(edit self, node: Int, seat: Int) {
  (was, load) = (@feeders[node], @loads[node])
  @feeders[node] = seat
  if was != nowhere { @add_bins(was, -1, -load) }
  if seat != nowhere { @add_bins(seat, 1, load) }
  if node < @seat_count() { @cost.tables += Int(was == nowhere) - Int(seat == nowhere) }
}

fn Rewiring.add_bins(edit self, seat: Int, bins: Int, parcels: Int) {
  @bins_used[seat] += bins
  var at = seat
  while at != intake and at != nowhere {
    before = @excess_at(at)
    @loads[at] += parcels
    @cost.excess += @excess_at(at) - before
    @cost.handlings += parcels
    at = @feeders[at]
  }
}

fn Rewiring.swap_tables(edit self, seat: Int, other: Int) {
  @cost.excess -= @excess_at(seat) + @excess_at(other)
  @tables.swap(seat, other)
  @rooms.swap(seat, other)
  @cost.excess += @excess_at(seat) + @excess_at(other)
}

fn Rewiring.excess_at(self, seat: Int) -> Int { max(@loads[seat] - @rooms[seat].capacity, 0) }
