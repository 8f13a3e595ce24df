// A plan with its codes and names left out. Each truck has one bin, and one bin feeds each table in
// use, so it's a tree whose root is the intake and whose leaves are the trucks.

pub data Room { bins: Int, capacity: Int }

// Just the numbers of a floor, which are all that the search needs. Tables and trucks go by their
// positions here. `parcels` has each truck's.
pub data Outline { tables: List<Room>, parcels: List<Int> }

pub const intake = 0

pub fn indexes(count: Size) -> List<Int> { List.filled_by(count, i => i) }

// The table that feeds each table and each truck. It's none for the intake, or a table not in use.
pub data Tree { table_feeders: List<Int?>, truck_feeders: List<Int> }

// Costs are compared field by field, and the lower is better.
pub data Cost { excess: Int = 0, handlings: Int = 0, tables: Int = 0 }
pub Cost is Ordered

pub fn Cost.plus(self, other: Cost) -> Cost {
  Cost {
    excess: @excess + other.excess,
    handlings: @handlings + other.handlings,
    tables: @tables + other.tables,
  }
}

pub fn Room.cost_of(self, load: Int) -> Cost {
  Cost { excess: max(load - @capacity, 0), handlings: load, tables: 1 }
}

// The tables that can help the intake. One with a single bin could only pass its mail on.
pub fn Outline.helpers(self) -> List<Int> {
  indexes(@tables.size).filter(table => table != intake and @tables[table].bins >= 2)
}

// A helper takes up one bin, and gives all of its own.
pub fn Outline.bins_lacking(self) -> Int {
  at_intake = @tables[intake].bins
  for_trucks = at_intake + @helpers().sum(table => @tables[table].bins - 1)
  max(@parcels.size - for_trucks, if at_intake == 0 { 1 } else { 0 })
}

// Every truck is at the intake, however few its bins are.
pub fn Tree.new(outline: Outline) -> Tree {
  Tree {
    table_feeders: List.filled(outline.tables.size, none),
    truck_feeders: List.filled(outline.parcels.size, intake),
  }
}

// The tables that a truck's mail passes, from the last back to the intake.
pub fn Tree.way_back(self, truck: Int) -> List<Int> {
  var way: List<Int> = [@truck_feeders[truck]]
  while @table_feeders[way[way.size - 1]] is some(feeder) { way.push(feeder) }
  way
}

// The intake handles every parcel in any plan, so it's left out.
pub fn Tree.cost(self, outline: Outline) -> Cost {
  var loads = List.filled(outline.tables.size, 0), cost = Cost {}
  for truck, parcels in outline.parcels {
    for table in @way_back(truck) { loads[table] += parcels }
  }

  for table, feeder in @table_feeders {
    if feeder is not none {
      cost = cost.plus(outline.tables[table].cost_of(loads[table]))
    }
  }

  cost
}
