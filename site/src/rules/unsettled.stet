// A code is unsettled if it isn't delivered, or is in an overlap. It may be on just the labels that
// it will need once the mistake is mended, or if a sorter uses the lower bin. Erasing those changes
// no outcome today, so safety.stet wouldn't notice.
import ./codes { Range, code_count, covers }
import ./fate { has_verdict }
import ./flow { Flow }
import ./overlaps { is_in_both }
import ./scheme { Bin, Scheme, Table }

// Each unsettled code is on the bins that it was, which are wired as they were.
pub spec fn are_left_alone(before: Scheme, after: Scheme) -> Bool {
  every id, table in before.tables {
    after.tables.has(id) and changes_only_settled_codes(before, table, after.tables[id])
  }
}

spec fn is_settled(scheme: Scheme, code: Int) -> Bool {
  has_verdict(scheme, code, :delivered) and not is_in_an_overlap(scheme, code)
}

// Two bins at some table have the code, whether or not its mail gets there.
spec fn is_in_an_overlap(scheme: Scheme, code: Int) -> Bool {
  any _, table in scheme.tables { is_on_two_bins(table, code) }
}

spec fn is_on_two_bins(table: Table, code: Int) -> Bool {
  any lower in 0..table.bins.size {
    any upper in 0..lower { is_in_both(table, upper, lower, code) }
  }
}

spec fn changes_only_settled_codes(scheme: Scheme, was: Table, now: Table) -> Bool {
  was.bins.size == now.bins.size and every index, bin in was.bins {
    every code in 0..code_count {
      treat_alike(bin, now.bins[index], code) or is_settled(scheme, code)
    }
  }
}

spec fn are_the_unsettled(scheme: Scheme, ranges: [Range]) -> Bool {
  every code in 0..code_count { covers(ranges, code) != is_settled(scheme, code) }
}

spec fn treat_alike(was: Bin, now: Bin, code: Int) -> Bool {
  if covers(was.label, code) {
    covers(now.label, code) and now.wire == was.wire
  } else {
    not covers(now.label, code)
  }
}

pub fn check_change(before: Flow, after: Scheme) -> Bool {
  claim result == are_left_alone(before.scheme, after)

  unsettled = codes_in(before)
  before.scheme.tables.all((id, was) => {
    now = after.tables.get(id) else return false
    check_table(before.scheme, unsettled, was, now)
  })
}

fn check_table(scheme: Scheme, unsettled: [Range], was: Table, now: Table) -> Bool {
  proved require are_the_unsettled(scheme, unsettled)
  claim result == changes_only_settled_codes(scheme, was, now)

  if was.bins.size != now.bins.size { return false }
  for index, bin in was.bins {
    if bin != now.bins[index] and not spares(unsettled, bin, now.bins[index]) { return false }
  }

  true
}

pub fn codes_in(flow: Flow) -> List<Range> {
  claim are_the_unsettled(flow.scheme, result)

  codes.tidied(undelivered(flow) + in_overlaps(flow.scheme))
}

fn in_overlaps(scheme: Scheme) -> List<Range> {
  claim every code: Int { covers(result, code) == is_in_an_overlap(scheme, code) }

  scheme.tables.values().flat_map(overlapping)
}

fn overlapping(table: Table) -> List<Range> {
  claim every code: Int { covers(result, code) == is_on_two_bins(table, code) }

  overlaps.overlaps_at(table).flat_map(it => it.ranges)
}

fn undelivered(flow: Flow) -> List<Range> {
  claim every code in 0..code_count {
    covers(result, code) != has_verdict(flow.scheme, code, :delivered)
  }

  prove every stream in flow.streams {
    every code in stream.range.first..=stream.range.last {
      has_verdict(flow.scheme, code, :delivered) == (stream.route.outcome is :delivered(_))
    }
  } by {
    fate.has_only_the_verdict_of_its_route(flow.scheme, code, stream.route)
  }

  prove every code in 0..code_count { flow.streams.any(it => it.range.has(code)) }

  flow.streams.filter(it => it.route.outcome is not :delivered(_)).map(it => it.range)
}

fn spares(ranges: [Range], was: Bin, now: Bin) -> Bool {
  claim result
    == every code in 0..code_count { treat_alike(was, now, code) or not covers(ranges, code) }

  kept = if was.wire == now.wire { codes.shared(was.label, now.label) } else { [] }
  changed = codes.shared(codes.without(was.label + now.label, kept), ranges)
  prove changed.is_empty() or covers(changed, changed[0].first)
  changed.is_empty()
}
