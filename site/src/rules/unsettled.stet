// A code is unsettled if it isn't delivered, or is in an overlap. Suggestions leave those alone.
import ./codes { Range, code_count, covers }
import ./fate { has_verdict }
import ./flow { Flow }
import ./overlaps { is_in_both }
import ./scheme { Scheme, Table }

pub spec fn is_settled(scheme: Scheme, code: Int) -> Bool {
  has_verdict(scheme, code, :delivered) and not is_in_an_overlap(scheme, code)
}

// Two bins at some table have the code, whether or not its mail gets there.
spec fn is_in_an_overlap(scheme: Scheme, code: Int) -> Bool {
  any _, table in scheme.tables { is_on_two_bins(table, code) }
}

spec fn is_on_two_bins(table: Table, code: Int) -> Bool {
  any lower in 0..table.bins.size {
    any upper in 0..lower { is_in_both(table, upper, lower, code) }
  }
}

pub spec fn are_the_unsettled(scheme: Scheme, ranges: [Range]) -> Bool {
  every code in 0..code_count { covers(ranges, code) != is_settled(scheme, code) }
}

pub fn codes_in(flow: Flow) -> List<Range> {
  claim are_the_unsettled(flow.scheme, result)

  codes.tidied(undelivered(flow) + in_overlaps(flow.scheme))
}

fn in_overlaps(scheme: Scheme) -> List<Range> {
  claim every code: Int { covers(result, code) == is_in_an_overlap(scheme, code) }

  scheme.tables.values().flat_map(overlapping)
}

fn overlapping(table: Table) -> List<Range> {
  claim every code: Int { covers(result, code) == is_on_two_bins(table, code) }

  overlaps.overlaps_at(table).flat_map(it => it.ranges)
}

fn undelivered(flow: Flow) -> List<Range> {
  claim every code in 0..code_count {
    covers(result, code) != has_verdict(flow.scheme, code, :delivered)
  }

  prove every stream in flow.streams {
    every code in stream.range.first..=stream.range.last {
      has_verdict(flow.scheme, code, :delivered) == (stream.route.outcome is :delivered(_))
    }
  } by {
    fate.has_only_the_verdict_of_its_route(flow.scheme, code, stream.route)
  }

  prove every code in 0..code_count { flow.streams.any(it => it.range.has(code)) }

  flow.streams.filter(it => it.route.outcome is not :delivered(_)).map(it => it.range)
}
