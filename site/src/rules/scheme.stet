// A sort scheme: the tables, their bins, the trucks, and the mail that's expected.
import json { Json }
import unicode
import ./codes { Range }
import ./volumes { Parcels, Volume }

pub type TableId = distinct Int
pub type TruckId = distinct Int
TableId is Json
TruckId is Json

// Somewhere that a bin can be wired to.
pub type Place = table(TableId) | truck(TruckId)
Place is Json

pub data Bin { label: List<Range> = [], wire: Place? = none }
Bin is Json

// `bins` has every bin that the table has room for, including the spare ones. `capacity` is how
// many parcels its sorters can handle in a shift.
pub data Table { name: Text, bins: List<Bin>, capacity: Parcels }
Table is Json

// `serves` has the codes that belong on this truck.
pub data Truck { name: Text, serves: List<Range> }
Truck is Json

pub fn Bin.is_spare(self) -> Bool { @label.is_empty() and @wire is none }

const usual_bin_count = 4
const usual_capacity = 10_000

pub fn Table.new(name: Str, bin_count: Size = usual_bin_count) -> Table {
  Table { name, bins: List.filled(bin_count, Bin {}), capacity: usual_capacity }
}

// All mail starts at the `intake` table.
pub type Scheme {
  pub readonly intake: TableId,
  pub readonly tables: Map<TableId, Table>,
  pub readonly trucks: Map<TruckId, Truck>,
  pub volumes: List<Volume>,
}
  claim @tables.has(@intake)
  // No wire leads to a table or a truck that isn't there.
  claim every _, table in @tables {
    every bin in table.bins { can_reach(bin.wire, @tables, @trucks) }
  }
  // No two tables have the same name, and no two trucks do, whatever the capitals or outer spaces.
  claim every id, table in @tables {
    every other_id, other in @tables { id == other_id or not are_alike(table.name, other.name) }
  }
  claim every id, truck in @trucks {
    every other_id, other in @trucks { id == other_id or not are_alike(truck.name, other.name) }
  }

pub Scheme is Json

fn can_reach(wire: Place?, tables: Map<TableId, Table>, trucks: Map<TruckId, Truck>) -> Bool {
  match wire {
    some(:table(id)) => tables.has(id)
    some(:truck(id)) => trucks.has(id)
    none => true
  }
}

fn are_alike(name: Str, other: Str) -> Bool { unicode.name_key(name) == unicode.name_key(other) }

pub fn Scheme.new(intake_name: Str = "Intake", bin_count: Size = usual_bin_count) -> Scheme {
  var tables = Map<TableId, Table>()
  tables[TableId(1)] = Table(intake_name, bin_count: bin_count)
  Scheme { intake: TableId(1), tables, trucks: Map(), volumes: [] }
}

pub fn Scheme.has(self, place: Place) -> Bool { can_reach(place, @tables, @trucks) }

pub fn Scheme.places(self) -> List<Place> {
  @tables.keys().map(id => Place.table(id)) + @trucks.keys().map(id => Place.truck(id))
}

pub fn Scheme.name_of(self, place: Place) -> Text {
  match place {
    :table(id) => @tables[id].name
    :truck(id) => @trucks[id].name
  }
}

// Gives a name such as "Table 2".
pub fn Scheme.unused_name(self, word: Str) -> Text {
  names = @places().map(place => @name_of(place))
  var number = 1
  while names.has("{word} {number}") { number += 1 }
  "{word} {number}"
}

pub fn Scheme.add_table(edit self, name: Str, bin_count: Size = usual_bin_count) -> TableId {
  var id = TableId(1)
  while @tables.has(id) { id = TableId(Int(id) + 1) }
  @tables[id] = Table(name, bin_count: bin_count)
  id
}

pub fn Scheme.add_truck(edit self, take truck: Truck) -> TruckId {
  var id = TruckId(1)
  while @trucks.has(id) { id = TruckId(Int(id) + 1) }
  @trucks[id] = truck
  id
}

// The changes below do nothing if what they name isn't there, since Undo or another tab may have
// removed it while it was being edited.

pub fn Scheme.rename(edit self, place: Place, name: Str) {
  match place {
    :table(id) => if edit @tables.get(id) is some(table) { table.name = name }
    :truck(id) => if edit @trucks.get(id) is some(truck) { truck.name = name }
  }
}

pub fn Scheme.set_intake(edit self, id: TableId) {
  if @tables.has(id) { @intake = id }
}

pub fn Scheme.set_capacity(edit self, id: TableId, capacity: Parcels) {
  if edit @tables.get(id) is some(table) { table.capacity = capacity }
}

pub fn Scheme.set_served(edit self, id: TruckId, ranges: [Range]) {
  if edit @trucks.get(id) is some(truck) { truck.serves = ranges }
}

pub fn Scheme.add_bin(edit self, id: TableId) {
  if edit @tables.get(id) is some(table) { table.bins.push(Bin {}) }
}

pub fn Scheme.remove_bin(edit self, id: TableId, bin: Size) {
  if edit @tables.get(id) is some(table) and bin < table.bins.size { _ = table.bins.remove(bin) }
}

pub fn Scheme.set_label(edit self, id: TableId, bin: Size, label: [Range]) {
  if edit @tables.get(id) is some(table) and bin < table.bins.size { table.bins[bin].label = label }
}

pub fn Scheme.set_wire(edit self, id: TableId, bin: Size, wire: Place?) {
  if not can_reach(wire, @tables, @trucks) { return }
  if edit @tables.get(id) is some(table) and bin < table.bins.size { table.bins[bin].wire = wire }
}

// The bins that were wired to it keep their labels. The intake can't be removed.
pub fn Scheme.remove(edit self, place: Place) {
  if place == :table(@intake) { return }
  @unwire(place)
  match place {
    :table(gone) => @tables.retain((id, _) => id != gone)
    :truck(gone) => @trucks.retain((id, _) => id != gone)
  }
}

fn Scheme.unwire(edit self, place: Place) {
  claim @intake == old @intake
  claim every _, table in @tables { table.bins.all(bin => bin.wire != place) }

  ids = @tables.keys()
  for done, id in ids {
    invariant @intake == old @intake
    invariant every other: TableId { @tables.has(other) == ids.has(other) }
    invariant every other in ids[..done] { @tables[other].bins.all(bin => bin.wire != place) }

    bins =
      @tables[id].bins.map(bin => if bin.wire == place { Bin { label: bin.label } } else { bin })
    @tables[id].bins = bins
  }
}
