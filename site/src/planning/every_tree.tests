// Generated outlines, and a slow model that tries every tree, for the other tests to share.
import ./trees { Cost, Outline, Room, Tree, indexes }

pub type BinCount = Int where 0 <= it <= 4
pub type Few = Int where 0 <= it <= 12

// The numbers are small, so that ties and full tables are common.
pub data SmallOutline {
  intake_bins: BinCount,
  tables: [(BinCount, Few); 4],
  parcels: [Few; 8],
  trucks_left_out: Int where 0 <= it <= 7,
}

pub fn SmallOutline.outline(self) -> Outline {
  others = @tables.map(((bins, capacity)) => Room { bins, capacity: 3 * capacity })
  Outline {
    tables: [Room { bins: @intake_bins, capacity: 0 }] + others,
    parcels: @parcels[@trucks_left_out..].map(it => Int(it)),
  }
}

pub fn with_capacity(take outline: Outline, capacity: Int) -> Outline {
  for edit table in outline.tables { table.capacity = capacity }
  outline
}

// The tables are all alike, and the trucks are numbered from 1.
pub fn even_outline(tables: Size, room: Room, trucks: Size, parcels: fn(Int) -> Int) -> Outline {
  Outline {
    tables: List.filled(tables, room),
    parcels: List.filled_by(trucks, i => parcels(i + 1)),
  }
}

// It's none if a table has too few bins for the tree, or can't be reached from the intake.
pub fn cost_slowly(outline: Outline, tree: Tree) -> Cost? {
  var cost = Cost {}
  for table, room in outline.tables {
    fed = tree.table_feeders.count(it => it == table) + tree.truck_feeders.count(it => it == table)
    is_in_use = table == 0 or tree.table_feeders[table] is not none
    if fed > room.bins or (if is_in_use { not is_under(tree, table, 0) } else { fed > 0 }) {
      return none
    }

    if table == 0 or not is_in_use { continue }
    var load = 0
    for truck, feeder in tree.truck_feeders {
      if is_under(tree, feeder, table) { load += outline.parcels[truck] }
    }

    if load > room.capacity { cost.excess += load - room.capacity }
    cost.handlings += load
    cost.tables += 1
  }

  cost
}

fn is_under(tree: Tree, table: Int, top: Int) -> Bool {
  var at = table
  for _ in tree.table_feeders {
    if at == top { return true }
    at = tree.table_feeders[at] else return false
  }

  false
}

// The least cost of any tree, or none if there's no tree. Parcels over capacity count first, then
// handlings, and then tables in use.
pub fn best_slowly(outline: Outline) -> Cost? {
  var tree = Tree { table_feeders: [none], truck_feeders: [] }, best: (Int, Int, Int)? = none
  var free = outline.tables.map(it => it.bins)
  try_the_rest(outline, edit tree, edit free, edit best)
  best.map(((excess, handlings, tables)) => Cost { excess, handlings, tables })
}

fn try_the_rest(
  outline: Outline,
  edit tree: Tree,
  edit free: List<Int>,
  edit best: (Int, Int, Int)?,
) {
  tables = indexes(outline.tables.size)
  if tree.table_feeders.size < tables.size {
    for feeder in [none] + tables.map(it => some(it)) {
      if feeder is some(table) { free[table] -= 1 }
      tree.table_feeders.push(feeder)
      if free.all(it => it >= 0) { try_the_rest(outline, edit tree, edit free, edit best) }
      _ = tree.table_feeders.pop()
      if feeder is some(table) { free[table] += 1 }
    }

    return
  }

  // Another truck can only add to the cost.
  cost = cost_slowly(outline, tree) else return
  rank = (cost.excess, cost.handlings, cost.tables)
  if best is some(so_far) and so_far <= rank { return }
  if tree.truck_feeders.size == outline.parcels.size {
    best = rank
    return
  }

  for table in tables.filter(it => free[it] > 0 and is_under(tree, it, 0)) {
    free[table] -= 1
    tree.truck_feeders.push(table)
    try_the_rest(outline, edit tree, edit free, edit best)
    _ = tree.truck_feeders.pop()
    free[table] += 1
  }
}
