// What becomes of a parcel in the end, said without a route: it's simply handled again and again.
// The lemmas show that a route, which stops once it has gone round a loop, tells the whole story.
import ./route { Route, Stop, belongs_on, bin_for, is_route_of, place_after }
import ./scheme { Place, Scheme, TableId, TruckId }
import ./verdicts { Verdict, verdict_of }

// Whether a parcel ever gets onto this truck, however many handlings it takes.
pub spec fn boards(scheme: Scheme, code: Int, truck: TruckId) -> Bool {
  any handlings: Int { place_after(scheme, code, handlings) == Place.truck(truck) }
}

pub spec fn has_verdict(scheme: Scheme, code: Int, verdict: Verdict) -> Bool {
  match verdict {
    :delivered => any truck: TruckId {
      boards(scheme, code, truck) and belongs_on(scheme, truck, code)
    }
    :misdirected => any truck: TruckId {
      boards(scheme, code, truck) and not belongs_on(scheme, truck, code)
    }
    :looping => every handlings: Int { place_after(scheme, code, handlings) is some(:table(_)) }
    :unassigned => any handlings: Int { place_after(scheme, code, handlings) is none }
  }
}

pub spec fn is_handled_at(scheme: Scheme, code: Int, id: TableId) -> Bool {
  any handlings: Int { place_after(scheme, code, handlings) == Place.table(id) }
}

pub spec fn goes_into(scheme: Scheme, code: Int, id: TableId, bin: Int) -> Bool {
  is_handled_at(scheme, code, id)
    and scheme.tables.has(id)
    and bin_for(scheme.tables[id], code) == bin
}

// A looping parcel counts once at each table that it reaches.
pub spec fn times_handled(scheme: Scheme, code: Int) -> Int {
  scheme.tables.keys().count(id => is_handled_at(scheme, code, id))
}

pub proof fn has_one_route(scheme: Scheme, code: Int, route: Route, other: Route) {
  require is_route_of(scheme, code, route) and is_route_of(scheme, code, other)
  claim route == other
}

// So a code has exactly one of the four verdicts.
pub proof fn has_only_the_verdict_of_its_route(scheme: Scheme, code: Int, route: Route) {
  require is_route_of(scheme, code, route)
  claim every verdict: Verdict {
    has_verdict(scheme, code, verdict) == (verdict == verdict_of(route.outcome))
  }

  prove every handlings: Int { is_on_route(scheme, code, route, handlings) } by {
    stays_on_route(scheme, code, route, handlings)
  }
}

// So a code that's called looping or unassigned really never leaves the building.
pub proof fn boards_only_the_truck_of_its_route(scheme: Scheme, code: Int, route: Route) {
  require is_route_of(scheme, code, route)
  claim every truck: TruckId { boards(scheme, code, truck) == (route.truck() == truck) }

  prove every handlings: Int { is_on_route(scheme, code, route, handlings) } by {
    stays_on_route(scheme, code, route, handlings)
  }
}

pub proof fn is_handled_only_at_its_stops(scheme: Scheme, code: Int, route: Route) {
  require is_route_of(scheme, code, route)
  claim every id: TableId { is_handled_at(scheme, code, id) == route.visits(id) }
  claim every id: TableId {
    every bin: Int {
      goes_into(scheme, code, id, bin) == route.stops.has(Stop { table: id, bin })
    }
  }

  prove every handlings: Int { is_on_route(scheme, code, route, handlings) } by {
    stays_on_route(scheme, code, route, handlings)
  }
}

pub proof fn is_handled_once_a_stop(scheme: Scheme, code: Int, route: Route) {
  require is_route_of(scheme, code, route)
  claim times_handled(scheme, code) == route.stops.size

  is_handled_only_at_its_stops(scheme, code, route)
  has_a_table_for_each_stop(scheme.tables.keys(), route.stops)
}

proof fn has_a_table_for_each_stop(ids: [TableId], stops: [Stop]) {
  require ids.all_distinct(id => id) and stops.all_distinct(stop => stop.table)
  require every stop in stops { ids.has(stop.table) }
  claim ids.count(id => stops.any(stop => stop.table == id)) == stops.size

  last = stops.last() else return
  earlier = stops[..stops.size - 1]
  has_a_table_for_each_stop(ids, earlier)
  at = ids.find(last.table) else return
  count_differs_at(
    ids,
    at,
    id => stops.any(stop => stop.table == id),
    id => earlier.any(stop => stop.table == id),
  )
}

spec fn is_on_route(scheme: Scheme, code: Int, route: Route, handlings: Int) -> Bool {
  any step in 0..=route.stops.size {
    place_after(scheme, code, handlings) == place_after(scheme, code, step)
  }
}

// By induction, a parcel is never anywhere but at one of its stops or at the end of its route.
proof fn stays_on_route(scheme: Scheme, code: Int, route: Route, handlings: Int) {
  require is_route_of(scheme, code, route)
  claim is_on_route(scheme, code, route, handlings)

  if handlings <= 0 {
    prove place_after(scheme, code, handlings) == place_after(scheme, code, 0)
    return
  }

  stays_on_route(scheme, code, route, handlings - 1)
  previous = place_after(scheme, code, handlings - 1)
  if range_list(0, route.stops.size).first_where(i => place_after(scheme, code, i) == previous)
      is some(step) {
    prove place_after(scheme, code, handlings) == place_after(scheme, code, step + 1)
  }
}

// Equal schemes may list their tables and trucks in different orders, which no parcel notices.
pub proof fn equal_schemes_sort_alike(scheme: Scheme, other: Scheme, code: Int) {
  require scheme == other
  claim every handlings: Int {
    place_after(scheme, code, handlings) == place_after(other, code, handlings)
  }

  prove every handlings: Int {
    place_after(scheme, code, handlings) == place_after(other, code, handlings)
  } by {
    stay_together(scheme, other, code, handlings)
  }
}

proof fn stay_together(scheme: Scheme, other: Scheme, code: Int, handlings: Int) {
  require scheme == other
  claim place_after(scheme, code, handlings) == place_after(other, code, handlings)

  if handlings > 0 { stay_together(scheme, other, code, handlings - 1) }
}
