// A plan changes only labels and wires, which comparing.stet checks, and has to keep these three
// rules too. Each is followed by the check that decides it.
import ./census
import ./codes { CodeSet, code_count, covers }
import ./comparing
import ./fate { boards, has_verdict }
import ./flow { Flow, Stream }
import ./overlaps { is_in_both }
import ./route { belongs_on }
import ./scheme { Scheme, Table, TruckId }
import ./serving { is_served }
import ./tally

// The first rule: the planned scheme has no problems, except unassigned codes that no truck serves.
pub spec fn has_no_mistakes(scheme: Scheme) -> Bool {
  (every code in 0..code_count { ends_well(scheme, code) })
    and every _, table in scheme.tables { has_no_overlap(table) }
}

spec fn ends_well(scheme: Scheme, code: Int) -> Bool {
  has_verdict(scheme, code, :delivered)
    or (has_verdict(scheme, code, :unassigned) and not is_served(scheme, code))
}

spec fn has_no_overlap(table: Table) -> Bool {
  every lower in 0..table.bins.size {
    every upper in 0..lower {
      every code: Int { not is_in_both(table, upper, lower, code) }
    }
  }
}

pub fn check_no_mistakes(flow: Flow) -> Bool {
  claim result == has_no_mistakes(flow.scheme)

  streams_end_well(flow) and flow.scheme.tables.all((_, table) => is_free_of_overlaps(table))
}

fn is_free_of_overlaps(table: Table) -> Bool {
  claim result == has_no_overlap(table)

  found = overlaps.overlaps_at(table)
  prove found.is_empty() or covers(found[0].ranges, found[0].ranges[0].first)
  found.is_empty()
}

fn streams_end_well(flow: Flow) -> Bool {
  claim result == every code in 0..code_count { ends_well(flow.scheme, code) }

  prove every code in 0..code_count { flow.streams.any(it => it.range.has(code)) }

  served = serving.served_codes(flow.scheme)
  flow.streams.all(stream => stream_ends_well(flow.scheme, served, stream))
}

fn stream_ends_well(scheme: Scheme, served: CodeSet, stream: Stream) -> Bool {
  proved require flow.is_true(scheme, stream)
  proved require every code: Int { covers(served.ranges, code) == is_served(scheme, code) }
  claim result == every code in stream.range.first..=stream.range.last { ends_well(scheme, code) }

  prove every code in stream.range.first..=stream.range.last {
    has_verdict(scheme, code, :delivered) == (stream.route.outcome is :delivered(_))
      and has_verdict(scheme, code, :unassigned) == (stream.route.outcome is :unassigned)
  } by {
    fate.has_only_the_verdict_of_its_route(scheme, code, stream.route)
  }

  if stream.route.outcome is :delivered(_) { return true }
  stream.route.outcome is :unassigned and not served.meets(stream.range)
}

// The second rule: a code that's delivered today keeps its truck.
pub spec fn keeps_deliveries(before: Scheme, after: Scheme) -> Bool {
  every code in 0..code_count { keeps_its_truck(before, after, code) }
}

spec fn keeps_its_truck(before: Scheme, after: Scheme, code: Int) -> Bool {
  every truck: TruckId {
    if boards(before, code, truck) and belongs_on(before, truck, code) {
      boards(after, code, truck)
    }
  }
}

pub fn check_deliveries(before: Flow, after: Flow) -> Bool {
  claim result == keeps_deliveries(before.scheme, after.scheme)

  prove every was in before.streams {
    every now in after.streams {
      every code in max(was.range.first, now.range.first)..=min(was.range.last, now.range.last) {
        keeps_its_truck(before.scheme, after.scheme, code) == goes_on_arriving(was, now)
      }
    }
  } by {
    fate.boards_only_the_truck_of_its_route(before.scheme, code, was.route)
    fate.boards_only_the_truck_of_its_route(after.scheme, code, now.route)
  }

  proof comparing.streams_speak_for_codes(
    before,
    after,
    goes_on_arriving,
    code => keeps_its_truck(before.scheme, after.scheme, code),
  )
  comparing.all_streams_agree(before, after, goes_on_arriving)
}

fn goes_on_arriving(was: Stream, now: Stream) -> Bool {
  was.route.outcome is not :delivered(_) or now.route.truck() == was.route.truck()
}

// The third rule: unless today's scheme has mistakes to mend, the plan ranks above it.
pub spec fn ranks_above(scheme: Scheme, other: Scheme) -> Bool {
  if census.excess(scheme) != census.excess(other) {
    census.excess(scheme) < census.excess(other)
  } else if census.handlings(scheme) != census.handlings(other) {
    census.handlings(scheme) < census.handlings(other)
  } else {
    census.tables_in_use(scheme) < census.tables_in_use(other)
  }
}

pub fn check_ranking(flow: Flow, other: Flow) -> Bool {
  claim result == ranks_above(flow.scheme, other.scheme)

  rank(flow) < rank(other)
}

fn rank(flow: Flow) -> (Int, Int, Int) {
  (
    tally.excess(flow),
    tally.handlings(flow),
    flow.scheme.tables.keys().count(id => tally.is_in_use(flow, id)),
  )
}
