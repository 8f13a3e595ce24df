// Gathers what's wrong with a scheme into a list that a supervisor can work down.
import ./codes { Range }
import ./flow { Flow }
import ./overlaps
import ./route { Route, Stop }
import ./scheme { TableId }
import ./tally { Verdict }
import ./volumes

pub type Fault = stray(Route) | overlap(table: TableId, upper: Int, lower: Int)

pub data Problem { fault: Fault, ranges: List<Range>, parcels: Int }

// The table whose bins most likely need to change.
pub fn Problem.table(self) -> TableId {
  match @fault {
    :stray(route) => route.last_stop().table
    :overlap(id, _, _) => id
  }
}

// It's none for an overlap, whose codes may well be delivered.
pub fn Problem.verdict(self) -> Verdict? {
  :stray(route) = @fault else return none
  tally.verdict_of(route.outcome)
}

// The handling at which the mail goes astray.
pub fn Problem.last_stop(self) -> Stop? {
  :stray(route) = @fault else return none
  route.last_stop()
}

pub fn Problem.is_overlap_of(self, id: TableId, bin: Int) -> Bool {
  @fault is :overlap(table, upper, lower) and table == id and (bin == upper or bin == lower)
}

// Mail that goes astray comes first, with the most parcels at the top, and then the overlaps.
pub fn find(flow: Flow) -> List<Problem> { strays(flow) + overlapping(flow) }

// Codes that go wrong in the very same way are one problem.
fn strays(flow: Flow) -> List<Problem> {
  var by_route = Map<Route, List<Range>>()
  for stream in flow.streams {
    if stream.route.outcome is :delivered(_) { continue }
    by_route.get_or_insert(stream.route, []).push(stream.range)
  }

  found = by_route.map((route, ranges) => problem(flow, :stray(route), ranges))
  found.sorted_by(it => -it.parcels)
}

fn overlapping(flow: Flow) -> List<Problem> {
  var found = List<Problem>()
  for id, table in flow.scheme.tables {
    for overlap in overlaps.overlaps_at(table) {
      found.push(problem(flow, :overlap(id, overlap.upper, overlap.lower), overlap.ranges))
    }
  }

  found
}

fn problem(flow: Flow, take fault: Fault, ranges: [Range]) -> Problem {
  tidy = codes.tidied(ranges)
  Problem {
    fault,
    ranges: tidy,
    parcels: tidy.sum(it => volumes.parcels_in(flow.scheme.volumes, it)),
  }
}
