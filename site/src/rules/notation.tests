import ../support/generated { Ends, Spread }

fn retyped(text: Str) -> Text { ranges_text(read_ranges(text)) }

expect read_ranges("100-149") == [Range { first: 10_000, last: 14_999 }]
expect read_ranges("006") == [Range { first: 600, last: 699 }]
expect read_ranges("02134") == [Range { first: 2134, last: 2134 }]
expect read_ranges("  ").is_empty()

expect retyped(" 200 – 299; 100-199, ") == "100–299"
expect retyped("10000-10099, 60601") == "100, 60601"
expect retyped("10050-101") == "10050–10199"
expect retyped("000-999") == "000–999"

expect read_ranges("100, 2134") fails Misread.not_a_code("2134")
expect read_ranges("100-") fails Misread.not_a_code("100-")
expect read_ranges("+12") fails Misread.not_a_code("+12")
expect read_ranges("100-200-300") fails Misread.not_a_code("100-200-300")
expect read_ranges("149-100") fails Misread.backwards("149-100")

expect read_parcels(" 12,500 ") == 12_500
expect read_parcels("1,5") fails Misread.not_parcels("1,5")
expect read_parcels("-3") fails Misread.not_parcels("-3")
expect read_parcels("1000000001") fails Misread.not_parcels("1000000001")

test "what's written reads back as the same codes" (ranges: List<Range>) {
  expect read_ranges(ranges_text(ranges)) == codes.tidied(ranges)
}

test "ranges that end at or beside the edge of an area read back as they were" (
  spread: Spread,
  ends: List<Ends>,
) {
  ranges = ends.map(it => spread.range_of(it))
  expect read_ranges(ranges_text(ranges)) == codes.tidied(ranges)
  for range in ranges { expect read_range(range_text(range)) == range }
}
