// Postal codes, and sets of them that are kept as ranges.
import json { Json }

pub const code_count = 100_000
pub const last_code = code_count - 1

pub type Code = Int where 0 <= it <= last_code

// Both ends are included.
pub data Range { first: Code, last: Code } where first <= last
Range is Json

pub fn Range.has(self, code: Int) -> Bool {
  // Other claims rest on this, so it has one of its own.
  claim result == any member in @first..=@last { member == code }

  @first <= code <= @last
}

pub fn Range.code_count(self) -> Int {
  claim result == range_list(@first, @last + 1).size

  @last - @first + 1
}

pub spec fn are_apart(a: Range, b: Range) -> Bool { a.last < b.first or b.last < a.first }

pub fn covers(ranges: [Range], code: Int) -> Bool { ranges.any(range => range.has(code)) }

// A list may have tens of thousands of ranges, so one that's asked about again and again is tidied
// once, and then searched by halves. It knows only which codes there are, and not how they were
// written.
pub type CodeSet { pub readonly ranges: List<Range> }
  claim is_tidy(@ranges)

pub fn CodeSet.new(ranges: [Range]) -> CodeSet {
  claim every code: Int { covers(result.ranges, code) == covers(ranges, code) }

  CodeSet { ranges: tidied(ranges) }
}

// How many of its ranges end before the code.
fn CodeSet.count_below(self, code: Int) -> Int {
  claim 0 <= result <= @ranges.size
  claim every i, range in @ranges { (range.last < code) == (i < result) }

  @ranges.partition_point(range => range.last < code)
}

// Whether it has any of the range's codes.
pub fn CodeSet.meets(self, range: Range) -> Bool {
  claim result == any code in range.first..=range.last { covers(@ranges, code) }

  next = @ranges.get(@count_below(range.first)) else return false
  prove covers(@ranges, max(next.first, range.first))
  next.first <= range.last
}

// Those of the range's codes that it has.
pub fn CodeSet.within(self, range: Range) -> List<Range> {
  claim every code: Int {
    covers(result, code) == (range.has(code) and covers(@ranges, code))
  }

  var found = List<Range>()
  for next in @ranges[@count_below(range.first)..] {
    if next.first > range.last { break }
    found.push(Range { first: max(next.first, range.first), last: min(next.last, range.last) })
  }

  found
}

// The codes that are in both sets.
pub fn shared(ours: [Range], theirs: [Range]) -> List<Range> {
  claim every code: Int {
    covers(result, code) == (covers(ours, code) and covers(theirs, code))
  }

  (fewer, more) = if ours.size <= theirs.size { (ours, theirs) } else { (theirs, ours) }
  set = CodeSet(fewer)
  var found = List<Range>()
  for done, range in more {
    invariant every code: Int {
      covers(found, code) == (covers(more[..done], code) and covers(fewer, code))
    }

    if set.meets(range) { found += set.within(range) }
  }

  found
}

// Whether the ranges are in order, with a gap after each.
pub spec fn is_tidy(ranges: [Range]) -> Bool {
  every later in 0..ranges.size {
    every earlier in 0..later { ranges[earlier].last + 1 < ranges[later].first }
  }
}

// The same codes, in order and in as few ranges as possible.
pub fn tidied(ranges: [Range]) -> List<Range> {
  claim every code: Int { covers(result, code) == covers(ranges, code) }
  claim is_tidy(result) and result.is_empty() == ranges.is_empty()

  var tidy = List<Range>()
  sorted = ranges.sorted_by(range => range.first)
  for done, range in sorted {
    invariant every code: Int { covers(tidy, code) == covers(sorted[..done], code) }
    invariant every kept in tidy {
      every next in sorted[done..] { kept.first <= next.first }
    }

    if edit tidy.last() is some(previous) and range.first <= previous.last + 1 {
      previous.last = max(previous.last, range.last)
    } else {
      tidy.push(range)
    }
  }

  tidy
}

pub fn without(ranges: [Range], removed: [Range]) -> List<Range> {
  claim every code: Int {
    covers(result, code) == (covers(ranges, code) and not covers(removed, code))
  }

  tidied(shared(ranges, all_but(removed)))
}

pub spec fn is_in_a_gap(ranges: [Range], code: Int) -> Bool {
  not covers(ranges, code)
    and ranges.any(range => range.last < code)
    and ranges.any(range => range.first > code)
}

// The codes that are missing between the first and the last, with a range for each whole gap.
pub fn gaps_in(ranges: [Range]) -> List<Range> {
  claim every code: Int { covers(result, code) == is_in_a_gap(ranges, code) }
  claim is_tidy(result)

  missing = all_but(ranges)

  // What's missing ends only at a range, or at the first or last code of all.
  prove every gap in missing {
    not covers(missing, gap.first - 1) and not covers(missing, gap.last + 1)
  }

  prove every gap in missing {
    every range in ranges { not gap.has(range.first) and not gap.has(range.last) }
  }

  missing.filter(gap => gap.first > 0 and gap.last < last_code)
}

fn all_but(ranges: [Range]) -> List<Range> {
  claim every code in 0..code_count { covers(result, code) != covers(ranges, code) }
  claim is_tidy(result)

  var gaps = List<Range>(), first = 0
  tidy = tidied(ranges)
  for done, range in tidy {
    invariant first == if done == 0 { 0 } else { tidy[done - 1].last + 1 }
    invariant every code in 0..code_count {
      covers(gaps, code) == (code < first and not covers(tidy, code))
    }

    if first < range.first { gaps.push(Range { first, last: range.first - 1 }) }
    first = range.last + 1
  }

  if first <= last_code { gaps.push(Range { first, last: last_code }) }
  gaps
}
