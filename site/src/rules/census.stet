// The page's figures, as they would come out if all 100,000 codes were counted one by one. None of
// this is ever run. It's what tally.stet, which adds up whole ranges, is proved against.
import ./codes { code_count }
import ./fate { boards, goes_into, has_verdict, is_handled_at, times_handled }
import ./scheme { Scheme, TableId, TruckId }
import ./verdicts { Verdict }
import ./volumes { parcels_for }

pub spec fn codes_with(scheme: Scheme, verdict: Verdict) -> Int {
  range_list(0, code_count).count(code => has_verdict(scheme, code, verdict))
}

pub spec fn parcels_with(scheme: Scheme, verdict: Verdict) -> Int {
  parcels_of_codes(scheme, code => has_verdict(scheme, code, verdict))
}

pub spec fn load_at(scheme: Scheme, id: TableId) -> Int {
  parcels_of_codes(scheme, code => is_handled_at(scheme, code, id))
}

// How many more parcels a table gets than it can handle.
pub spec fn excess_at(scheme: Scheme, id: TableId) -> Int {
  table = scheme.tables.get(id) else return 0
  max(load_at(scheme, id) - table.capacity, 0)
}

pub spec fn excess(scheme: Scheme) -> Int { scheme.tables.keys().sum(id => excess_at(scheme, id)) }

// Some code reaches it, though perhaps no parcels are expected.
pub spec fn is_in_use(scheme: Scheme, id: TableId) -> Bool {
  any code in 0..code_count { is_handled_at(scheme, code, id) }
}

pub spec fn tables_in_use(scheme: Scheme) -> Int {
  scheme.tables.keys().count(id => is_in_use(scheme, id))
}

pub spec fn load_in_bin(scheme: Scheme, id: TableId, bin: Int) -> Int {
  parcels_of_codes(scheme, code => goes_into(scheme, code, id, bin))
}

pub spec fn load_on(scheme: Scheme, id: TruckId) -> Int {
  parcels_of_codes(scheme, code => boards(scheme, code, id))
}

pub spec fn gets_codes(scheme: Scheme, id: TruckId) -> Bool {
  any code in 0..code_count { boards(scheme, code, id) }
}

pub spec fn handlings(scheme: Scheme) -> Int {
  range_list(0, code_count)
    .sum(code => times_handled(scheme, code) * parcels_for(scheme.volumes, code))
}

// This leaves out the parcels that loop.
pub spec fn parcels_handled(scheme: Scheme, times: Int) -> Int {
  parcels_of_codes(
    scheme,
    code => times_handled(scheme, code) == times and not has_verdict(scheme, code, :looping),
  )
}

pub spec fn parcels_of_codes(scheme: Scheme, picks: fn(Int) -> Bool) -> Int {
  range_list(0, code_count)
    .sum(code => if picks(code) { parcels_for(scheme.volumes, code) } else { 0 })
}

// So what a change takes off the tables' loads is what it takes off the handlings.
pub proof fn loads_add_up_to_the_handlings(scheme: Scheme) {
  claim scheme.tables.keys().sum(id => load_at(scheme, id)) == handlings(scheme)

  prove every code in 0..code_count {
    times_handled(scheme, code) * parcels_for(scheme.volumes, code)
      == scheme.tables.keys().sum(id => work_for(scheme, code, id))
  } by {
    sum_scaled(
      scheme.tables.keys(),
      parcels_for(scheme.volumes, code),
      id => Int(is_handled_at(scheme, code, id)),
      id => work_for(scheme, code, id),
    )
  }

  sum_by_rows_or_columns(
    scheme.tables.keys(),
    range_list(0, code_count),
    (id, code) => work_for(scheme, code, id),
    id => load_at(scheme, id),
    code => times_handled(scheme, code) * parcels_for(scheme.volumes, code),
  )
}

spec fn work_for(scheme: Scheme, code: Int, id: TableId) -> Int {
  if is_handled_at(scheme, code, id) { parcels_for(scheme.volumes, code) } else { 0 }
}

pub proof fn equal_schemes_take_the_same_work(scheme: Scheme, other: Scheme) {
  require scheme == other
  claim handlings(scheme) == handlings(other)

  permutation_of_equal_maps(scheme.tables, other.tables)
  prove every code in 0..code_count {
    times_handled(scheme, code) == times_handled(other, code)
  } by {
    fate.equal_schemes_sort_alike(scheme, other, code)
    prove every id: TableId {
      is_handled_at(scheme, code, id) == is_handled_at(other, code, id)
    }
  }
}
