import ../support/generated { Ends, Spread }

test "a range is steady up to the next edge" {
  index = RangeIndex([Range { first: 10, last: 19 }, Range { first: 15, last: 30 }])
  expect index.steady_until(0) == 9
  expect index.steady_until(15) == 19
  expect index.steady_until(31) == 99_999
}

test "an index agrees with reading every range" (spread: Spread, ends: List<Ends>) {
  ranges = ends.map(it => spread.range_of(it))
  index = RangeIndex(ranges)
  for code in spread.probes() {
    expect index.has(code) == ranges.any(it => it.first <= code <= it.last)
    stops = ranges.map(it => it.first - 1) + ranges.map(it => Int(it.last)) + [99_999]
    expect index.steady_until(code) == stops.filter(it => it >= code).min()
  }
}
