// What happens to one parcel. The spec functions here say that as plainly as they can, and are
// never run. They're what the faster code in flow.stet is proved against.
import ./codes
import ./scheme { Place, Scheme, Table, TableId, TruckId }

// One handling. `bin` is none if no label at the table has the code.
pub data Stop { table: TableId, bin: Int? }

// `looping` names the table that the parcel comes back to.
pub type Outcome = delivered(TruckId) | misdirected(TruckId) | looping(TableId) | unassigned

// A route that loops is followed once round, so no table is among its stops twice.
pub data Route { stops: List<Stop>, outcome: Outcome }

pub fn Route.last_stop(self) -> Stop {
  @stops.last() else panic("every route starts at the intake")
}

pub fn Route.visits(self, id: TableId) -> Bool { @stops.any(stop => stop.table == id) }

pub fn Route.truck(self) -> TruckId? {
  match @outcome {
    :delivered(id) | :misdirected(id) => id
    :looping(_) | :unassigned => none
  }
}

// A sorter reads the labels from the top, and uses the first bin that has the code.
pub spec fn bin_for(table: Table, code: Int) -> Int? {
  table.bins.find_where(bin => codes.covers(bin.label, code))
}

pub spec fn next_place(scheme: Scheme, id: TableId, code: Int) -> Place? {
  table = try scheme.tables.get(id)
  table.bins[try bin_for(table, code)].wire
}

// Where a parcel is after so many handlings, or none if it has been left on the floor.
pub spec fn place_after(scheme: Scheme, code: Int, handlings: Int) -> Place? {
  if handlings <= 0 { return Place.table(scheme.intake) }
  match place_after(scheme, code, handlings - 1) {
    some(:table(id)) => next_place(scheme, id, code)
    some(:truck(id)) => Place.truck(id)
    none => none
  }
}

// Whether the parcel's first handlings are these, each at a different table.
pub spec fn passes(scheme: Scheme, code: Int, stops: [Stop]) -> Bool {
  every i, stop in stops {
    scheme.tables.has(stop.table)
      and place_after(scheme, code, i) == Place.table(stop.table)
      and stop.bin == bin_for(scheme.tables[stop.table], code)
      and every j in 0..i { stops[j].table != stop.table }
  }
}

pub spec fn ends_as(scheme: Scheme, code: Int, route: Route) -> Bool {
  end = place_after(scheme, code, route.stops.size)
  match route.outcome {
    :delivered(id) => end == Place.truck(id) and belongs_on(scheme, id, code)
    :misdirected(id) => end == Place.truck(id) and not belongs_on(scheme, id, code)
    :looping(id) => end == Place.table(id) and route.stops.any(stop => stop.table == id)
    :unassigned => end is none
  }
}

pub spec fn belongs_on(scheme: Scheme, id: TruckId, code: Int) -> Bool {
  scheme.trucks.has(id) and codes.covers(scheme.trucks[id].serves, code)
}

pub spec fn is_route_of(scheme: Scheme, code: Int, route: Route) -> Bool {
  passes(scheme, code, route.stops) and ends_as(scheme, code, route)
}
