// The rule that every suggestion has to keep, and the check that decides whether one does.
import ./codes { code_count }
import ./comparing { has_the_same_floor, is_the_same_floor }
import ./fate { boards, has_verdict }
import ./flow { Flow, Stream }
import ./overlaps { is_in_both }
import ./scheme { Scheme, Table, TruckId }
import ./verdicts { Verdict, verdict_of }

pub spec fn is_safe(before: Scheme, after: Scheme) -> Bool {
  is_the_same_floor(before, after)
    and (every id, table in before.tables { adds_no_overlap(table, after.tables[id]) })
    and every code in 0..code_count { ends_alike(before, after, code) }
}

// Two bins share a code only if those same two did before.
pub spec fn adds_no_overlap(before: Table, after: Table) -> Bool {
  every lower in 0..after.bins.size {
    every upper in 0..lower {
      every code: Int {
        if is_in_both(after, upper, lower, code) { is_in_both(before, upper, lower, code) }
      }
    }
  }
}

// The code boards the truck that it did. If it boarded none, it still loops or is still unassigned.
pub spec fn ends_alike(before: Scheme, after: Scheme, code: Int) -> Bool {
  (every truck: TruckId { boards(after, code, truck) == boards(before, code, truck) })
    and every verdict: Verdict {
      has_verdict(after, code, verdict) == has_verdict(before, code, verdict)
    }
}

pub fn check_change(before: Flow, after: Flow) -> Bool {
  claim result == is_safe(before.scheme, after.scheme)

  has_the_same_floor(before.scheme, after.scheme)
    and before.scheme.tables.all((id, table) => has_no_new_overlap(table, after.scheme.tables[id]))
    and streams_agree(before, after)
}

fn has_no_new_overlap(before: Table, after: Table) -> Bool {
  proved require before.bins.size == after.bins.size
  claim result == adds_no_overlap(before, after)

  for lower in 0..after.bins.size {
    for upper in 0..lower {
      if not shares_no_more(before, after, upper, lower) { return false }
    }
  }

  true
}

fn shares_no_more(before: Table, after: Table, upper: Int, lower: Int) -> Bool {
  proved require 0 <= upper < lower < before.bins.size == after.bins.size
  claim result == every code: Int {
    if is_in_both(after, upper, lower, code) { is_in_both(before, upper, lower, code) }
  }

  was = codes.shared(before.bins[upper].label, before.bins[lower].label)
  now = codes.shared(after.bins[upper].label, after.bins[lower].label)
  added = codes.without(now, was)
  prove added.is_empty() or codes.covers(added, added[0].first)
  added.is_empty()
}

fn streams_agree(before: Flow, after: Flow) -> Bool {
  claim result == every code in 0..code_count { ends_alike(before.scheme, after.scheme, code) }

  prove every was in before.streams {
    every now in after.streams {
      every code in max(was.range.first, now.range.first)..=min(was.range.last, now.range.last) {
        ends_alike(before.scheme, after.scheme, code) == agree(was, now)
      }
    }
  } by {
    fate.boards_only_the_truck_of_its_route(before.scheme, code, was.route)
    fate.boards_only_the_truck_of_its_route(after.scheme, code, now.route)
    fate.has_only_the_verdict_of_its_route(before.scheme, code, was.route)
    fate.has_only_the_verdict_of_its_route(after.scheme, code, now.route)
  }

  proof comparing.streams_speak_for_codes(
    before,
    after,
    agree,
    code => ends_alike(before.scheme, after.scheme, code),
  )
  comparing.all_streams_agree(before, after, agree)
}

fn agree(was: Stream, now: Stream) -> Bool {
  was.route.truck() == now.route.truck()
    and verdict_of(was.route.outcome) == verdict_of(now.route.outcome)
}

pub proof fn holds_of_an_equal_scheme(before: Scheme, equal: Scheme, after: Scheme) {
  require is_safe(before, after) and equal == before
  claim is_safe(equal, after)

  prove every code in 0..code_count { ends_alike(equal, after, code) } by {
    fate.equal_schemes_sort_alike(before, equal, code)
    prove ends_alike(before, equal, code)
  }
}
