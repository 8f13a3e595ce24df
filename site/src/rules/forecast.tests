import ./codes { Range }

fn refusal(text: Str) -> Text {
  _ = read_forecast(text) catch bad { return bad.reason }
  "accepted"
}

test "a forecast is read, with or without a heading" {
  rows = "100-102,\"3,600\",Manhattan\r\n,,\r\n02134,40,\r\n"
  expected = [
    Volume { note: "Manhattan", range: Range { first: 10_000, last: 10_299 }, parcels: 3600 },
    Volume { note: "", range: Range { first: 2134, last: 2134 }, parcels: 40 },
  ]
  expect read_forecast(rows) == expected
  expect read_forecast("\u{feff}Codes,Parcels,Name\r\n{rows}") == expected
}

expect refusal("codes,parcels\n100,5\n2134,7").starts_with("Line 3: “2134” isn't a code")
expect refusal("100,lots").starts_with("Line 1: “lots” isn't a whole number")
expect refusal("100,5\nBoston,7").starts_with("Line 2: “Boston”")
expect refusal("codes,parcels\n") == "It has no volumes in it."
expect refusal("100,\"5").starts_with("It isn't a CSV file")

expect refusal("100,3,600,Manhattan") == "Line 1 has too many commas."
expect refusal("100,3,600") == "Line 1 has too many commas."

test "a first line that has parcels but no codes isn't taken for a heading" {
  expect refusal(",9000,Manhattan\n606,70").starts_with("Line 1: ")
  expect refusal("Manhattan,9000\n606,70").starts_with("Line 1: “Manhattan” isn't a code")
}

test "parcels that have spilled into the third column aren't taken for a note" {
  expect refusal("From,To,Parcels\n100,149,3600").starts_with("Line 2 ")
  expect refusal("100,3,600 ").starts_with("Line 1 ")
  expect refusal("100,3,600.00").starts_with("Line 1 ")
}
