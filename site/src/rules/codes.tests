type Small = Int where 0 <= it <= 20

// The ranges keep to a few codes, so that they often touch and overlap.
fn ranges_of(ends: [(Small, Small)]) -> List<Range> {
  ends.map(((a, b)) => Range { first: min(a, b), last: max(a, b) })
}

test "tidying keeps the same codes, in order and apart" (ends: List<(Small, Small)>) {
  ranges = ranges_of(ends)
  tidy = tidied(ranges)
  for code in 0..=21 { expect covers(tidy, code) == covers(ranges, code) }
  for i in 1..tidy.size { expect tidy[i - 1].last + 1 < tidy[i].first }
}

test "taking codes away leaves just the others" (a: List<(Small, Small)>, b: List<(Small, Small)>) {
  (ranges, removed) = (ranges_of(a), ranges_of(b))
  left = without(ranges, removed)
  for code in 0..=21 {
    expect covers(left, code) == (covers(ranges, code) and not covers(removed, code))
  }
}

test "the first and last codes can be taken away, or be all that's left" {
  everything = [Range { first: 0, last: 99_999 }]
  ends = [Range { first: 0, last: 0 }, Range { first: 99_999, last: 99_999 }]
  middle = [Range { first: 1, last: 99_998 }]
  expect without(everything, ends) == middle
  expect without(everything, middle) == ends
  expect middle[0].code_count() == 99_998
}

test "the gaps lie between the ranges, and not before or after them" {
  expect gaps_in([]).is_empty() and gaps_in(ranges_of([(1, 5), (6, 9)])).is_empty()
  expect gaps_in(ranges_of([(12, 20), (1, 5), (7, 9)])) == ranges_of([(6, 6), (10, 11)])
  expect gaps_in([Range { first: 0, last: 0 }, Range { first: 99_999, last: 99_999 }])
    == [Range { first: 1, last: 99_998 }]
}

test "two lists share just the codes that both have" (
  a: List<(Small, Small)>,
  b: List<(Small, Small)>,
) {
  (ours, theirs) = (ranges_of(a), ranges_of(b))
  both = shared(ours, theirs)
  for code in 0..=21 {
    expect covers(both, code) == (covers(ours, code) and covers(theirs, code))
  }
}
