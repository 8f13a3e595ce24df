// The three rules that every suggestion has to keep. Each is followed by the check that decides it.
// Their tests are in suggestion_outcomes.tests, suggestion_unsettled.tests and
// suggestion_loads.tests.
import ./census
import ./codes { Range, code_count, covers }
import ./comparing { LoadChange, are_the_load_changes, has_the_same_floor, is_the_same_floor }
import ./fate { boards, has_verdict }
import ./flow { Flow, Stream }
import ./overlaps { is_in_both }
import ./scheme { Bin, Scheme, Table, TruckId }
import ./unsettled { are_the_unsettled, is_settled }
import ./verdicts { Verdict, verdict_of }

// The first rule: only labels and wires change, no overlap is added, and every code ends as it did.
pub spec fn keeps_outcomes(before: Scheme, after: Scheme) -> Bool {
  is_the_same_floor(before, after)
    and (every id, table in before.tables { adds_no_overlap(table, after.tables[id]) })
    and every code in 0..code_count { ends_alike(before, after, code) }
}

// Two bins share a code only if those same two did before.
spec fn adds_no_overlap(before: Table, after: Table) -> Bool {
  every lower in 0..after.bins.size {
    every upper in 0..lower {
      every code: Int {
        if is_in_both(after, upper, lower, code) { is_in_both(before, upper, lower, code) }
      }
    }
  }
}

// The code boards the truck that it did. If it boarded none, it still loops or is still unassigned.
spec fn ends_alike(before: Scheme, after: Scheme, code: Int) -> Bool {
  (every truck: TruckId { boards(after, code, truck) == boards(before, code, truck) })
    and every verdict: Verdict {
      has_verdict(after, code, verdict) == has_verdict(before, code, verdict)
    }
}

pub fn check_outcomes(before: Flow, after: Flow) -> Bool {
  claim result == keeps_outcomes(before.scheme, after.scheme)

  has_the_same_floor(before.scheme, after.scheme)
    and before.scheme.tables.all((id, table) => has_no_new_overlap(table, after.scheme.tables[id]))
    and all_codes_end_alike(before, after)
}

fn has_no_new_overlap(before: Table, after: Table) -> Bool {
  proved require before.bins.size == after.bins.size
  claim result == adds_no_overlap(before, after)

  for lower in 0..after.bins.size {
    for upper in 0..lower {
      if not shares_no_more(before, after, upper, lower) { return false }
    }
  }

  true
}

fn shares_no_more(before: Table, after: Table, upper: Int, lower: Int) -> Bool {
  proved require 0 <= upper < lower < before.bins.size == after.bins.size
  claim result == every code: Int {
    if is_in_both(after, upper, lower, code) { is_in_both(before, upper, lower, code) }
  }

  was = codes.shared(before.bins[upper].label, before.bins[lower].label)
  now = codes.shared(after.bins[upper].label, after.bins[lower].label)
  added = codes.without(now, was)
  prove added.is_empty() or codes.covers(added, added[0].first)
  added.is_empty()
}

fn all_codes_end_alike(before: Flow, after: Flow) -> Bool {
  claim result == every code in 0..code_count { ends_alike(before.scheme, after.scheme, code) }

  prove every was in before.streams {
    every now in after.streams {
      every code in max(was.range.first, now.range.first)..=min(was.range.last, now.range.last) {
        ends_alike(before.scheme, after.scheme, code) == have_the_same_end(was, now)
      }
    }
  } by {
    fate.boards_only_the_truck_of_its_route(before.scheme, code, was.route)
    fate.boards_only_the_truck_of_its_route(after.scheme, code, now.route)
    fate.has_only_the_verdict_of_its_route(before.scheme, code, was.route)
    fate.has_only_the_verdict_of_its_route(after.scheme, code, now.route)
  }

  proof comparing.streams_speak_for_codes(
    before,
    after,
    have_the_same_end,
    code => ends_alike(before.scheme, after.scheme, code),
  )
  comparing.all_streams_agree(before, after, have_the_same_end)
}

fn have_the_same_end(was: Stream, now: Stream) -> Bool {
  was.route.truck() == now.route.truck()
    and verdict_of(was.route.outcome) == verdict_of(now.route.outcome)
}

pub proof fn holds_of_an_equal_scheme(before: Scheme, equal: Scheme, after: Scheme) {
  require keeps_outcomes(before, after) and equal == before
  claim keeps_outcomes(equal, after)

  prove every code in 0..code_count { ends_alike(equal, after, code) } by {
    fate.equal_schemes_sort_alike(before, equal, code)
    prove ends_alike(before, equal, code)
  }
}

// The second rule: each code that isn't delivered, or is in an overlap, is on the bins that it was,
// which are wired as they were. Those may be just the labels that it will need once the mistake is
// mended, or if a sorter uses the lower bin. Erasing them changes no outcome today, so the first
// rule allows it.
pub spec fn leaves_unsettled_codes(before: Scheme, after: Scheme) -> Bool {
  every id, table in before.tables {
    after.tables.has(id) and changes_only_settled_codes(before, table, after.tables[id])
  }
}

spec fn changes_only_settled_codes(scheme: Scheme, was: Table, now: Table) -> Bool {
  was.bins.size == now.bins.size and every index, bin in was.bins {
    every code in 0..code_count {
      treat_alike(bin, now.bins[index], code) or is_settled(scheme, code)
    }
  }
}

spec fn treat_alike(was: Bin, now: Bin, code: Int) -> Bool {
  if covers(was.label, code) {
    covers(now.label, code) and now.wire == was.wire
  } else {
    not covers(now.label, code)
  }
}

pub fn check_unsettled_codes(before: Flow, after: Scheme) -> Bool {
  claim result == leaves_unsettled_codes(before.scheme, after)

  ranges = unsettled.codes_in(before)
  before.scheme.tables.all((id, was) => {
    now = after.tables.get(id) else return false
    check_table(before.scheme, ranges, was, now)
  })
}

fn check_table(scheme: Scheme, ranges: [Range], was: Table, now: Table) -> Bool {
  proved require are_the_unsettled(scheme, ranges)
  claim result == changes_only_settled_codes(scheme, was, now)

  if was.bins.size != now.bins.size { return false }
  for index, bin in was.bins {
    if bin != now.bins[index] and not spares(ranges, bin, now.bins[index]) { return false }
  }

  true
}

fn spares(ranges: [Range], was: Bin, now: Bin) -> Bool {
  claim result
    == every code in 0..code_count { treat_alike(was, now, code) or not covers(ranges, code) }

  kept = if was.wire == now.wire { codes.shared(was.label, now.label) } else { [] }
  changed = codes.shared(codes.without(was.label + now.label, kept), ranges)
  prove changed.is_empty() or covers(changed, changed[0].first)
  changed.is_empty()
}

// The third rule: a table that's over its capacity afterward has no more to handle than it had.
pub spec fn overloads_no_table(before: Scheme, after: Scheme) -> Bool {
  every id, table in after.tables {
    census.load_at(after, id) <= max(table.capacity, census.load_at(before, id))
  }
}

pub fn check_loads(before: Scheme, after: Scheme, loads: [LoadChange]) -> Bool {
  proved require is_the_same_floor(before, after) and are_the_load_changes(before, after, loads)
  claim result == overloads_no_table(before, after)

  loads.all(it => it.after < it.before or it.after <= after.tables[it.table].capacity)
}
