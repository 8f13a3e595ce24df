import ../support/generated { Ends, Spread }

test "a range is steady up to the next edge" {
  lookup = Lookup([Range { first: 10, last: 19 }, Range { first: 15, last: 30 }])
  expect lookup.steady_until(0) == 9
  expect lookup.steady_until(15) == 19
  expect lookup.steady_until(31) == 99_999
}

// Where a flow is cut decides which of a truck's streams is its busiest, and so what's suggested.
test "a lookup agrees with reading every range" (spread: Spread, ends: List<Ends>) {
  ranges = ends.map(it => spread.range_of(it))
  lookup = Lookup(ranges)
  for code in spread.probes() {
    expect lookup.has(code) == ranges.any(it => it.first <= code <= it.last)
    stops = ranges.map(it => it.first - 1) + ranges.map(it => Int(it.last)) + [99_999]
    expect lookup.steady_until(code) == stops.filter(it => it >= code).min()
  }
}
