// Postal codes, and sets of them that are kept as ranges.
import json { Json }

pub const code_count = 100_000
pub const last_code = code_count - 1

pub type Code = Int where 0 <= it <= last_code

// Both ends are included.
pub data Range { first: Code, last: Code } where first <= last
Range is Json

pub fn Range.has(self, code: Int) -> Bool {
  // Other claims rest on this, so it has one of its own.
  claim result == any member in @first..=@last { member == code }

  @first <= code <= @last
}

pub fn Range.code_count(self) -> Int {
  claim result == range_list(@first, @last + 1).size

  @last - @first + 1
}

pub fn covers(ranges: [Range], code: Int) -> Bool { ranges.any(range => range.has(code)) }

// How far past `code` one can go without entering or leaving any of the ranges.
pub fn steady_until(ranges: [Range], code: Code) -> Code {
  claim result >= code
  claim every other in code..=result { covers(ranges, other) == covers(ranges, code) }

  var end: Code = last_code
  for range in ranges {
    if code < range.first {
      end = min(end, range.first - 1)
    } else if code <= range.last {
      end = min(end, range.last)
    }
  }

  end
}

// The codes that are in both sets.
pub fn shared(ours: [Range], theirs: [Range]) -> List<Range> {
  claim every code: Int {
    covers(result, code) == (covers(ours, code) and covers(theirs, code))
  }

  var found = List<Range>()
  for our in ours {
    for their in theirs {
      (first, last) = (max(our.first, their.first), min(our.last, their.last))
      if first <= last { found.push(Range { first, last }) }
    }
  }

  found
}

// Whether the ranges are in order, with a gap after each.
pub spec fn is_tidy(ranges: [Range]) -> Bool {
  every later in 0..ranges.size {
    every earlier in 0..later { ranges[earlier].last + 1 < ranges[later].first }
  }
}

// The same codes, in order and in as few ranges as possible.
pub fn tidied(ranges: [Range]) -> List<Range> {
  claim every code: Int { covers(result, code) == covers(ranges, code) }
  claim is_tidy(result) and result.is_empty() == ranges.is_empty()

  var tidy = List<Range>()
  sorted = ranges.sorted_by(range => range.first)
  for done, range in sorted {
    invariant every code: Int { covers(tidy, code) == covers(sorted[..done], code) }
    invariant every kept in tidy {
      every next in sorted[done..] { kept.first <= next.first }
    }

    if edit tidy.last() is some(previous) and range.first <= previous.last + 1 {
      previous.last = max(previous.last, range.last)
    } else {
      tidy.push(range)
    }
  }

  tidy
}

pub fn without(ranges: [Range], removed: [Range]) -> List<Range> {
  claim every code: Int {
    covers(result, code) == (covers(ranges, code) and not covers(removed, code))
  }

  tidied(shared(ranges, all_but(removed)))
}

pub spec fn is_in_a_gap(ranges: [Range], code: Int) -> Bool {
  not covers(ranges, code)
    and ranges.any(range => range.last < code)
    and ranges.any(range => range.first > code)
}

// The codes that are missing between the first and the last, with a range for each whole gap.
pub fn gaps_in(ranges: [Range]) -> List<Range> {
  claim every code: Int { covers(result, code) == is_in_a_gap(ranges, code) }
  claim is_tidy(result)

  missing = all_but(ranges)

  // What's missing ends only at a range, or at the first or last code of all.
  prove every gap in missing {
    not covers(missing, gap.first - 1) and not covers(missing, gap.last + 1)
  }

  prove every gap in missing {
    every range in ranges { not gap.has(range.first) and not gap.has(range.last) }
  }

  missing.filter(gap => gap.first > 0 and gap.last < last_code)
}

fn all_but(ranges: [Range]) -> List<Range> {
  claim every code in 0..code_count { covers(result, code) != covers(ranges, code) }
  claim is_tidy(result)

  var gaps = List<Range>(), first = 0
  tidy = tidied(ranges)
  for done, range in tidy {
    invariant first == if done == 0 { 0 } else { tidy[done - 1].last + 1 }
    invariant every code in 0..code_count {
      covers(gaps, code) == (code < first and not covers(tidy, code))
    }

    if first < range.first { gaps.push(Range { first, last: range.first - 1 }) }
    first = range.last + 1
  }

  if first <= last_code { gaps.push(Range { first, last: last_code }) }
  gaps
}
