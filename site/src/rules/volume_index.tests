import random

test "the index agrees with reading every volume" (seed: u64, count: u8) {
  var draw = random.new(seed)
  expected = List.filled_by(Int(count), _ => {
    first = draw.below(100_000)
    width = [1, 100, 100_000][draw.below(3)]
    range = Range { first, last: min(first + draw.below(width), 99_999) }
    Volume { note: "", range, parcels: draw.below(1000) }
  })

  // The first split is at 49999.
  ranges = expected.map(it => it.range)
    + [(0, 49_998), (49_999, 49_999), (50_000, 99_999)].map(((first, last)) => Range {
      first,
      last,
    })

  index = VolumeIndex(expected)
  for range in ranges {
    expect index.parcels_in(range) == volumes.parcels_in(expected, range)
  }
}
