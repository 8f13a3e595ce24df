import ./codes { Range }

fn refusal(text: Str) -> Text {
  _ = read_forecast(text) catch bad { return bad.reason }
  "accepted"
}

test "a forecast is read, with or without a heading" {
  rows = "100-102,\"3,600\",Manhattan\r\n,,\r\n02134,40,\r\n"
  expected = [
    Volume { note: "Manhattan", range: Range { first: 10_000, last: 10_299 }, parcels: 3600 },
    Volume { note: "", range: Range { first: 2134, last: 2134 }, parcels: 40 },
  ]
  expect read_forecast(rows) == expected
  expect read_forecast("\u{feff}Codes,Parcels,Name\r\n{rows}") == expected
}

expect refusal("codes,parcels\n100,5\n2134,7").starts_with("Line 3: “2134” isn't a code")
expect refusal("100,lots").starts_with("Line 1: “lots” isn't a whole number")
expect refusal("100,5\nBoston,7").starts_with("Line 2: “Boston”")
expect refusal("codes,parcels\n") == "It has no volumes in it."
expect refusal("100,\"5").starts_with("It isn't a CSV file")

expect refusal(each("100,3,600,Manhattan", "100,3,600"))
  == "Line 1 has too many commas, or a number for its note. Write it as 100-149,3600,Manhattan."

expect refusal("Codes,Parcels in 2026\n100,5,5th Avenue") == "accepted"

test "a spreadsheet's blank lines, empty cells and heading are passed over" {
  expect read_forecast("\nZIP3,Parcels,,\n606,70,,\n889,5,Nevada,\n") == [
    Volume { note: "", range: Range { first: 60_600, last: 60_699 }, parcels: 70 },
    Volume { note: "Nevada", range: Range { first: 88_900, last: 88_999 }, parcels: 5 },
  ]
}

test "a bad line isn't let off by blank lines or empty cells" {
  expect refusal("100,3,600,,").starts_with("Line 1 has too many commas")
  expect refusal("100,3,,Manhattan").starts_with("Line 1 has too many commas")
  expect refusal("\n,,\nManhattan,9000,,\n606,70").starts_with("Line 3: “Manhattan” isn't a code")
  expect refusal(" 10,lots\n606,70").starts_with("Line 1: “10” isn't a code")
  expect refusal("\nZIP3,Parcels\nZIP3,Parcels\n606,70").starts_with("Line 3: “ZIP3” isn't a code")
}

test "a first line that has parcels but no codes isn't taken for a heading" {
  expect refusal(",9000,Manhattan\n606,70").starts_with("Line 1: ")
  expect refusal("Manhattan,9000\n606,70").starts_with("Line 1: “Manhattan” isn't a code")
}

test "parcels that have spilled into the third column aren't taken for a note" {
  expect refusal("From,To,Parcels\n100,149,3600").starts_with("Line 2 ")
  expect refusal("100,3,600 ").starts_with("Line 1 ")
  expect refusal("100,3,600.00").starts_with("Line 1 ")
}

type Figure = Int where 0 <= it <= 999_999_999
type Area = Int where 0 <= it <= 999

// What someone may have put before a line's parcels.
type Start = area(Area) | range(Area, Area) | two_cells(Area, Area) | name | blank

table Style | comma: Str | quote: Str | tail: Str {
  plain     | ""         | ""         | ""
  quoted    | ","        | "\""       | ""
  unquoted  | ","        | ""         | ""
  spaced    | ", "       | ""         | " "
  decimal   | ","        | ""         | ".00"
}

data Line { start: Start, parcels: Figure, style: Style, has_note: Bool }

fn Line.text(self) -> Text {
  start = match @start {
    :area(area) => area.zero_pad(3)
    :range(from, to) => "{from.zero_pad(3)}-{to.zero_pad(3)}"
    :two_cells(from, to) => "{from.zero_pad(3)},{to.zero_pad(3)}"
    :name => "Manhattan"
    :blank => ""
  }

  figure = @parcels.with_commas().replace(",", @style.comma) + @style.tail
  "{start},{@style.quote}{figure}{@style.quote}{if @has_note { ",5th Avenue" } else { "" }}"
}

fn Line.is_well_written(self) -> Bool {
  has_codes = @start is :area(_) or (@start is :range(from, to) and from <= to)
  has_codes and @style is :plain | :quoted
}

test "a forecast has every line's parcels, or else is refused for a line that's badly written" (
  line: Line,
  has_heading: Bool,
  is_first: Bool,
) {
  lines: List<Text> = if is_first { [line.text(), "606,70"] } else { ["606,70", line.text()] }
  text = "{if has_heading { "Codes,Parcels\n" } else { "" }}{lines.join("\n")}"
  found = read_forecast(text) catch _ {
    expect not line.is_well_written()
    return
  }

  expect found.map(it => Int(it.parcels))
    == if is_first { [Int(line.parcels), 70] } else { [70, Int(line.parcels)] }
}

type Few = Int where 0 <= it <= 4

// What a spreadsheet puts round the figures, none of which means anything.
data Padding { blank_lines: Few, empty_cells: Few, is_crlf: Bool }

fn Padding.around(self, line: Str) -> Text {
  end = "{",".repeat(@empty_cells)}{if @is_crlf { "\r\n" } else { "\n" }}"
  "{end.repeat(@blank_lines)}{line}{end}"
}

table Heading | text: Str {
  missing     | ""
  words       | "Codes,Parcels"
  with_digits | "ZIP3,Parcels in 2026"
  title       | "December 2026"
  wide        | "\"Area, 3 digits\", Parcels,Note,2025"
}

fn read_or_none(text: Str) -> List<Volume>? {
  read_forecast(text) catch _ { none }
}

test "a heading, blank lines and empty cells change neither the volumes nor what's refused" (
  heading: Heading,
  lines: [Line; 2],
  padding: [Padding; 3],
) {
  padded = padding[0].around(heading.text)
    + padding[1].around(lines[0].text())
    + padding[2].around(lines[1].text())
  expect read_or_none(padded) == read_or_none("{lines[0].text()}\n{lines[1].text()}")
}
