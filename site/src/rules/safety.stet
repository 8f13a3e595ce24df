// The rule that every suggestion has to keep, and the check that decides whether one does.
import ./codes { Range, code_count }
import ./flow { Flow }
import ./route { Route, is_route_of, place_after }
import ./scheme { Place, Scheme, TableId, TruckId }

// Whether a parcel ever gets onto this truck, however many handlings it takes.
pub spec fn boards(scheme: Scheme, code: Int, truck: TruckId) -> Bool {
  any handlings: Int { place_after(scheme, code, handlings) == Place.truck(truck) }
}

// No table gains a bin, the trucks serve what they did, and every code boards the truck that it
// did.
pub spec fn is_safe(before: Scheme, after: Scheme) -> Bool {
  after.trucks == before.trucks
    and (every id, table in after.tables {
      before.tables.has(id) and table.bins.size == before.tables[id].bins.size
    })
    and every code in 0..code_count {
      every truck: TruckId { boards(after, code, truck) == boards(before, code, truck) }
    }
}

pub fn check_change(before: Flow, after: Flow) -> Bool {
  claim if result { is_safe(before.scheme, after.scheme) }

  if after.scheme.trucks != before.scheme.trucks { return false }
  if not has_the_same_bins(before.scheme, after.scheme) { return false }
  if not streams_agree(before, after) { return false }
  prove every code in 0..code_count {
    every truck: TruckId {
      boards(after.scheme, code, truck) == boards(before.scheme, code, truck)
    }
  } by {
    agreeing_streams_board_alike(before, after, code)
  }

  true
}

fn has_the_same_bins(before: Scheme, after: Scheme) -> Bool {
  after.tables.all((id, table) => before.tables.get(id)?.bins.size == table.bins.size)
}

fn streams_agree(before: Flow, after: Flow) -> Bool {
  before.streams.all(was => after.streams.all(now => {
    are_apart(was.range, now.range) or was.route.truck() == now.route.truck()
  }))
}

fn are_apart(a: Range, b: Range) -> Bool { a.last < b.first or b.last < a.first }

proof fn agreeing_streams_board_alike(before: Flow, after: Flow, code: Int) {
  require 0 <= code < code_count and streams_agree(before, after)
  claim every truck: TruckId {
    boards(after.scheme, code, truck) == boards(before.scheme, code, truck)
  }

  flow.has_a_stream(before, code)
  flow.has_a_stream(after, code)
  was = before.streams.first_where(stream => stream.range.has(code)) else return
  now = after.streams.first_where(stream => stream.range.has(code)) else return
  boards_only_the_truck_of_its_route(before.scheme, code, was.route)
  boards_only_the_truck_of_its_route(after.scheme, code, now.route)
}

// So a code that's called looping or unassigned really never leaves the building.
pub proof fn boards_only_the_truck_of_its_route(scheme: Scheme, code: Int, route: Route) {
  require is_route_of(scheme, code, route)
  claim every truck: TruckId { boards(scheme, code, truck) == (route.truck() == truck) }

  prove every handlings: Int { is_on_route(scheme, code, route, handlings) } by {
    stays_on_route(scheme, code, route, handlings)
  }
}

spec fn is_on_route(scheme: Scheme, code: Int, route: Route, handlings: Int) -> Bool {
  any step in 0..=route.stops.size {
    place_after(scheme, code, handlings) == place_after(scheme, code, step)
  }
}

// By induction, a parcel is never anywhere but at one of its stops or at the end of its route.
proof fn stays_on_route(scheme: Scheme, code: Int, route: Route, handlings: Int) {
  require is_route_of(scheme, code, route)
  claim is_on_route(scheme, code, route, handlings)

  if handlings <= 0 {
    prove place_after(scheme, code, handlings) == place_after(scheme, code, 0)
    return
  }

  stays_on_route(scheme, code, route, handlings - 1)
  previous = place_after(scheme, code, handlings - 1)
  if range_list(0, route.stops.size).first_where(i => place_after(scheme, code, i) == previous)
      is some(step) {
    prove place_after(scheme, code, handlings) == place_after(scheme, code, step + 1)
  }
}
