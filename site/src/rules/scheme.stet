// A sort scheme: the tables, their bins, the trucks, and the mail that's expected.
import json { Json }
import ./codes { Range }
import ./naming { are_alike }
import ./volumes { Parcels, Volume }

pub type TableId = distinct Int
pub type TruckId = distinct Int
TableId is Json
TruckId is Json

// Somewhere that a bin can be wired to.
pub type Place = table(TableId) | truck(TruckId)
Place is Json

pub data Bin { label: List<Range> = [], wire: Place? = none }
Bin is Json

// `bins` has every bin that the table has room for, including the spare ones. `capacity` is how
// many parcels its sorters can handle in a shift.
pub data Table { name: Text, bins: List<Bin>, capacity: Parcels }
Table is Json

// `serves` has the codes that belong on this truck.
pub data Truck { name: Text, serves: List<Range> }
Truck is Json

pub fn Bin.is_spare(self) -> Bool { @label.is_empty() and @wire is none }

const usual_bin_count = 4
const usual_capacity = 10_000

pub fn Table.new(name: Str, bin_count: Size = usual_bin_count) -> Table {
  Table { name, bins: List.filled(bin_count, Bin {}), capacity: usual_capacity }
}

// All mail starts at the `intake` table.
pub type Scheme {
  pub readonly intake: TableId,
  pub readonly tables: Map<TableId, Table>,
  pub readonly trucks: Map<TruckId, Truck>,
  pub volumes: List<Volume>,
}
  claim @tables.has(@intake)
  // No wire leads to a table or a truck that isn't there.
  claim every _, table in @tables {
    every bin in table.bins { can_reach(bin.wire, @tables, @trucks) }
  }
  // No two tables have the same name, and no two trucks do, whatever the capitals or spacing.
  claim every id, table in @tables {
    every other_id, other in @tables { id == other_id or not are_alike(table.name, other.name) }
  }
  claim every id, truck in @trucks {
    every other_id, other in @trucks { id == other_id or not are_alike(truck.name, other.name) }
  }

// A scheme as it's saved. One from an earlier version of the page may have twin names.
pub data Saved {
  intake: TableId,
  tables: Map<TableId, Table>,
  trucks: Map<TruckId, Truck>,
  volumes: List<Volume>,
}

pub Scheme is Json

pub Scheme is StandIn {
  fn stand_in(self) -> Saved {
    Saved { intake: @intake, tables: @tables, trucks: @trucks, volumes: @volumes }
  }

  fn from_stand_in(take saved: Saved) -> Scheme? {
    (tables, trucks) = (tables_apart(saved.tables), trucks_apart(saved.trucks))
    is_wired_well =
      tables.all((_, table) => table.bins.all(bin => can_reach(bin.wire, tables, trucks)))
    if not tables.has(saved.intake) or not is_wired_well { return none }
    Scheme { intake: saved.intake, tables, trucks, volumes: saved.volumes }
  }
}

fn tables_apart(take tables: Map<TableId, Table>) -> Map<TableId, Table> {
  for i, name in naming.without_twins(tables.values().map(it => it.name)) {
    tables.value_at(i).name = name
  }

  tables
}

fn trucks_apart(take trucks: Map<TruckId, Truck>) -> Map<TruckId, Truck> {
  for i, name in naming.without_twins(trucks.values().map(it => it.name)) {
    trucks.value_at(i).name = name
  }

  trucks
}

fn can_reach(wire: Place?, tables: Map<TableId, Table>, trucks: Map<TruckId, Truck>) -> Bool {
  match wire {
    some(:table(id)) => tables.has(id)
    some(:truck(id)) => trucks.has(id)
    none => true
  }
}

pub fn Scheme.new(intake_name: Str = "Intake", bin_count: Size = usual_bin_count) -> Scheme {
  var tables = Map<TableId, Table>()
  tables[TableId(1)] = Table(intake_name, bin_count: bin_count)
  Scheme { intake: TableId(1), tables, trucks: Map(), volumes: [] }
}

pub fn Scheme.has(self, place: Place) -> Bool { can_reach(place, @tables, @trucks) }

pub fn Scheme.places(self) -> List<Place> {
  @tables.keys().map(id => Place.table(id)) + @trucks.keys().map(id => Place.truck(id))
}

pub fn Scheme.name_of(self, place: Place) -> Text {
  match place {
    :table(id) => @tables[id].name
    :truck(id) => @trucks[id].name
  }
}

// Gives a name such as "Table 2".
pub fn Scheme.unused_name(self, word: Str) -> Text {
  naming.numbered(word, 1, @places().map(place => @name_of(place)))
}

// The names that this place can't have, which are those of the others of its kind.
pub fn Scheme.rival_names(self, place: Place) -> List<Text> {
  match place {
    :table(own) => @tables.keys().filter(id => id != own).map(id => @tables[id].name)
    :truck(own) => @trucks.keys().filter(id => id != own).map(id => @trucks[id].name)
  }
}

// These two add a number to a name that's taken.

pub fn Scheme.add_table(edit self, name: Str, bin_count: Size = usual_bin_count) -> TableId {
  var id = TableId(1)
  while @tables.has(id) { id = TableId(Int(id) + 1) }
  free_name = naming.set_apart(name, @tables.values().map(it => it.name))
  @tables[id] = Table(free_name, bin_count: bin_count)
  id
}

pub fn Scheme.add_truck(edit self, take truck: Truck) -> TruckId {
  var id = TruckId(1)
  while @trucks.has(id) { id = TruckId(Int(id) + 1) }
  truck.name = naming.set_apart(truck.name, @trucks.values().map(it => it.name))
  @trucks[id] = truck
  id
}

// The changes below do nothing if what they name isn't there, since Undo or another tab may have
// removed it while it was being edited.

// Returns false, and does nothing, if the name is taken.
pub fn Scheme.rename(edit self, place: Place, name: Str) -> Bool {
  if naming.is_taken(name, @rival_names(place)) { return false }
  match place {
    :table(id) => if edit @tables.get(id) is some(table) { table.name = name }
    :truck(id) => if edit @trucks.get(id) is some(truck) { truck.name = name }
  }

  true
}

pub fn Scheme.set_intake(edit self, id: TableId) {
  if @tables.has(id) { @intake = id }
}

pub fn Scheme.set_capacity(edit self, id: TableId, capacity: Parcels) {
  if edit @tables.get(id) is some(table) { table.capacity = capacity }
}

pub fn Scheme.set_served(edit self, id: TruckId, ranges: [Range]) {
  if edit @trucks.get(id) is some(truck) { truck.serves = ranges }
}

pub fn Scheme.add_bin(edit self, id: TableId) {
  if edit @tables.get(id) is some(table) { table.bins.push(Bin {}) }
}

pub fn Scheme.remove_bin(edit self, id: TableId, bin: Size) {
  if edit @tables.get(id) is some(table) and bin < table.bins.size { _ = table.bins.remove(bin) }
}

pub fn Scheme.set_label(edit self, id: TableId, bin: Size, label: [Range]) {
  if edit @tables.get(id) is some(table) and bin < table.bins.size { table.bins[bin].label = label }
}

pub fn Scheme.set_wire(edit self, id: TableId, bin: Size, wire: Place?) {
  if not can_reach(wire, @tables, @trucks) { return }
  if edit @tables.get(id) is some(table) and bin < table.bins.size { table.bins[bin].wire = wire }
}

// The bins that were wired to it keep their labels. The intake can't be removed.
pub fn Scheme.remove(edit self, place: Place) {
  if place == :table(@intake) { return }
  @unwire(place)
  match place {
    :table(gone) => {
      spec unwired = @tables
      @tables.retain((id, _) => id != gone)
      prove every id, table in @tables { unwired.has(id) and table == unwired[id] }
      prove every id, _ in unwired { id == gone or @tables.has(id) }
    }
    :truck(gone) => @trucks.retain((id, _) => id != gone)
  }
}

fn Scheme.unwire(edit self, place: Place) {
  claim @intake == old @intake
  claim every _, table in @tables { table.bins.all(bin => bin.wire != place) }

  ids = @tables.keys()
  for done, id in ids {
    invariant @intake == old @intake
    invariant every other: TableId { @tables.has(other) == ids.has(other) }
    invariant every other in ids[..done] { @tables[other].bins.all(bin => bin.wire != place) }

    bins =
      @tables[id].bins.map(bin => if bin.wire == place { Bin { label: bin.label } } else { bin })
    @tables[id].bins = bins
  }
}
