// Finds bins at one table whose labels share codes. A sorter can't tell which of them is meant.
import ./codes { Range, covers }
import ./scheme { Table }

pub data Overlap { upper: Int, lower: Int, ranges: List<Range> }

pub fn overlaps_at(table: Table) -> List<Overlap> {
  // Every pair of bins that share a code is flagged.
  claim every lower in 0..table.bins.size {
    every upper in 0..lower { is_flagged_if_shared(table, upper, lower, result) }
  }

  // Each flag has just the codes that its two bins share, and there's at least one.
  claim every overlap in result { is_real(table, overlap) }
  claim result.all_distinct(overlap => (overlap.upper, overlap.lower))

  var found = List<Overlap>()
  for lower in 0..table.bins.size {
    for upper in 0..lower {
      invariant every overlap in found {
        overlap.lower < lower or (overlap.lower == lower and overlap.upper < upper)
      }

      invariant every done in 0..lower {
        every above in 0..done { is_flagged_if_shared(table, above, done, found) }
      }

      ranges = codes.shared(table.bins[upper].label, table.bins[lower].label)
      if not ranges.is_empty() { found.push(Overlap { upper, lower, ranges }) }
    }
  }

  found
}

pub spec fn is_in_both(table: Table, upper: Int, lower: Int, code: Int) -> Bool {
  0 <= upper < lower < table.bins.size
    and covers(table.bins[upper].label, code)
    and covers(table.bins[lower].label, code)
}

spec fn is_flagged_if_shared(table: Table, upper: Int, lower: Int, found: [Overlap]) -> Bool {
  every code: Int {
    if is_in_both(table, upper, lower, code) {
      found.any(overlap => overlap.upper == upper and overlap.lower == lower)
    }
  }
}

spec fn is_real(table: Table, overlap: Overlap) -> Bool {
  not overlap.ranges.is_empty() and every code: Int {
    covers(overlap.ranges, code) == is_in_both(table, overlap.upper, overlap.lower, code)
  }
}
