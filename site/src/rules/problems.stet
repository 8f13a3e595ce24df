// Gathers what's wrong with a scheme into a list that a supervisor can work down.
import ./codes { Range, code_count, covers }
import ./fate { has_verdict }
import ./flow { Flow }
import ./overlaps { is_in_both }
import ./route { Route, Stop, is_route_of }
import ./scheme { Scheme, Table, TableId }
import ./verdicts { Verdict, verdict_of }
import ./volumes { expected_in }

pub type Fault = stray(Route) | overlap(table: TableId, upper: Int, lower: Int)

pub data Problem { fault: Fault, ranges: List<Range>, parcels: Int }

// The table whose bins most likely need to change.
pub fn Problem.table(self) -> TableId {
  match @fault {
    :stray(route) => route.last_stop().table
    :overlap(id, _, _) => id
  }
}

// It's none for an overlap, whose codes may well be delivered.
pub fn Problem.verdict(self) -> Verdict? {
  :stray(route) = @fault else return none
  verdict_of(route.outcome)
}

// The handling at which the mail goes astray.
pub fn Problem.last_stop(self) -> Stop? {
  :stray(route) = @fault else return none
  route.last_stop()
}

pub fn Problem.is_overlap_of(self, id: TableId, bin: Int) -> Bool {
  @fault is :overlap(table, upper, lower) and table == id and (bin == upper or bin == lower)
}

// Whether this is what's wrong for the code.
spec fn suffers(scheme: Scheme, code: Int, fault: Fault) -> Bool {
  match fault {
    :stray(route) => 0 <= code < code_count
      and is_route_of(scheme, code, route)
      and route.outcome is not :delivered(_)
    :overlap(id, upper, lower) =>
      scheme.tables.has(id) and is_in_both(scheme.tables[id], upper, lower, code)
  }
}

// A problem has just the codes that suffer its fault, of which there's at least one, and their
// parcels.
spec fn is_real(scheme: Scheme, problem: Problem) -> Bool {
  not problem.ranges.is_empty()
    and codes.is_tidy(problem.ranges)
    and problem.parcels == problem.ranges.sum(range => expected_in(scheme.volumes, range))
    and every code: Int {
      covers(problem.ranges, code) == suffers(scheme, code, problem.fault)
    }
}

spec fn has_the_strays(scheme: Scheme, found: [Problem]) -> Bool {
  every code in 0..code_count {
    has_verdict(scheme, code, :delivered)
      or found.any(it => it.fault is :stray(_) and covers(it.ranges, code))
  }
}

spec fn has_the_overlaps_at(id: TableId, table: Table, found: [Problem]) -> Bool {
  every lower in 0..table.bins.size {
    every upper in 0..lower {
      every code: Int {
        if is_in_both(table, upper, lower, code) {
          found.any(it => it.fault == :overlap(id, upper, lower))
        }
      }
    }
  }
}

// Mail that goes astray comes first, with the most parcels at the top, and then the overlaps.
pub fn find(flow: Flow) -> List<Problem> {
  // Every code that isn't delivered is listed, and so is every pair of bins that share a code.
  claim has_the_strays(flow.scheme, result)
  claim every id, table in flow.scheme.tables { has_the_overlaps_at(id, table, result) }

  // There's no false alarm, and nothing is listed twice.
  claim every problem in result { is_real(flow.scheme, problem) }
  claim result.all_distinct(problem => problem.fault)

  strays(flow) + overlapping(flow)
}

// Codes that go wrong in the very same way are one problem.
fn strays(flow: Flow) -> List<Problem> {
  claim has_the_strays(flow.scheme, result)
  claim every problem in result { problem.fault is :stray(_) and is_real(flow.scheme, problem) }
  claim result.all_distinct(problem => problem.fault)

  var by_route = Map<Route, List<Range>>()
  for done, stream in flow.streams {
    invariant every route, ranges in by_route {
      route.outcome is not :delivered(_) and not ranges.is_empty()
    }

    invariant every route, ranges in by_route {
      every code: Int {
        covers(ranges, code)
          == flow.streams[..done].any(it => it.route == route and it.range.has(code))
      }
    }

    invariant every earlier in flow.streams[..done] {
      earlier.route.outcome is :delivered(_) or by_route.has(earlier.route)
    }

    if stream.route.outcome is :delivered(_) { continue }
    by_route.get_or_insert(stream.route, []).push(stream.range)
  }

  prove every route, ranges in by_route {
    every code: Int {
      covers(ranges, code) == suffers(flow.scheme, code, :stray(route))
    }
  } by {
    is_in_a_stream_with_its_route(flow, code, route)
  }

  found = by_route.map((route, ranges) => problem(flow, :stray(route), ranges))
  prove every stream in flow.streams {
    stream.route.outcome is :delivered(_) or found.any(it => it.fault == :stray(stream.route))
  }

  prove every it in found { it.fault is :stray(_) and is_real(flow.scheme, it) }
  proof lists_the_strays(flow, found)
  prove found.all_distinct(it => it.fault)
  found.sorted_by(it => -it.parcels)
}

fn overlapping(flow: Flow) -> List<Problem> {
  claim every id, table in flow.scheme.tables { has_the_overlaps_at(id, table, result) }
  claim every problem in result {
    problem.fault is :overlap(_, _, _) and is_real(flow.scheme, problem)
  }

  claim result.all_distinct(problem => problem.fault)

  var found = List<Problem>()
  for id, table in flow.scheme.tables {
    invariant every other, done in flow.scheme.tables {
      _rest.has(other) or has_the_overlaps_at(other, done, found)
    }

    invariant every it in found {
      it.fault is :overlap(at, _, _) and not _rest.has(at) and is_real(flow.scheme, it)
    }

    found += overlapping_at(flow, id, table)
  }

  found
}

fn overlapping_at(flow: Flow, id: TableId, table: Table) -> List<Problem> {
  proved require flow.scheme.tables.has(id) and identical(flow.scheme.tables[id], table)
  claim has_the_overlaps_at(id, table, result)
  claim every problem in result {
    problem.fault is :overlap(at, _, _) and at == id and is_real(flow.scheme, problem)
  }

  claim result.all_distinct(problem => problem.fault)

  overlaps.overlaps_at(table).map(it => problem(flow, :overlap(id, it.upper, it.lower), it.ranges))
}

fn problem(flow: Flow, take fault: Fault, ranges: [Range]) -> Problem {
  claim result.fault == fault and codes.is_tidy(result.ranges)
  claim result.ranges.is_empty() == ranges.is_empty()
  claim every code: Int { covers(result.ranges, code) == covers(ranges, code) }
  claim result.parcels == result.ranges.sum(range => expected_in(flow.scheme.volumes, range))

  tidy = codes.tidied(ranges)
  Problem { fault, ranges: tidy, parcels: tidy.sum(it => flow.expected.parcels_in(it)) }
}

proof fn is_in_a_stream_with_its_route(flow: Flow, code: Int, route: Route) {
  claim flow.streams.any(it => it.route == route and it.range.has(code))
    == (0 <= code < code_count and is_route_of(flow.scheme, code, route))

  if code < 0 or code >= code_count { return }
  flow.has_a_stream(code)
  stream = flow.streams.first_where(it => it.range.has(code)) else return
  if is_route_of(flow.scheme, code, route) {
    fate.has_one_route(flow.scheme, code, route, stream.route)
  }
}

proof fn lists_the_strays(flow: Flow, found: [Problem]) {
  require every stream in flow.streams {
    stream.route.outcome is :delivered(_) or found.any(it => it.fault == :stray(stream.route))
  }

  require every it in found { is_real(flow.scheme, it) }
  claim has_the_strays(flow.scheme, found)

  prove every code in 0..code_count {
    has_verdict(flow.scheme, code, :delivered)
      or found.any(it => it.fault is :stray(_) and covers(it.ranges, code))
  } by {
    flow.has_a_stream(code)
    if flow.streams.first_where(it => it.range.has(code)) is some(stream) {
      // The code has its stream's verdict, and a stream that isn't delivered is listed.
      fate.has_only_the_verdict_of_its_route(flow.scheme, code, stream.route)
    }
  }
}
