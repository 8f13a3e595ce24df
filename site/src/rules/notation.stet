// How ranges are written on a bin: "100–149, 60601". Three digits stand for a whole area of a
// hundred codes, so "100" is 10000 to 10099.
import unicode
import ./codes { Code, Range }
import ./naming
import ./volumes { Parcels, max_parcels }

const area_size = 100

pub type Misread =
  | not_a_code(Text)
  | backwards(Text)
  | not_parcels(Text)
  | no_name
  | taken(name: Text, kind: Text)

pub fn Misread.advice(self) -> Text {
  match self {
    :not_a_code(text) =>
      "“{text}” isn't a code or a range. Use 3 or 5 digits, as in 100-149 or 60601."
    :backwards(text) => "“{text}” runs backwards. Put the lower code first."
    :not_parcels(text) => "“{text}” isn't a whole number from 0 to {max_parcels.with_commas()}."
    :no_name => "Give it a name."
    :taken(name, kind) => "The name “{name}” is taken by another {kind}."
  }
}

// Blank text is no codes at all.
pub fn read_ranges(text: Str) -> List<Range> fails Misread {
  var ranges = List<Range>()
  for part in text.replace(";", ",").split(',') {
    if not unicode.trim(part).is_empty() { ranges.push(read_range(part)) }
  }

  codes.tidied(ranges)
}

pub fn read_range(text: Str) -> Range fails Misread {
  typed = unicode.trim(text)
  plain = typed.replace("–", "-").replace("—", "-")
  (from, to) = plain.cut('-')
  low = read_area_or_code(from) else fail Misread.not_a_code(typed)
  high = read_area_or_code(to else from) else fail Misread.not_a_code(typed)
  if low.first > high.last { fail Misread.backwards(typed) }
  Range { first: low.first, last: high.last }
}

// Four digits are refused, since they're usually a code whose leading zero a spreadsheet dropped.
pub fn read_area_or_code(text: Str) -> Range? {
  digits = unicode.trim(text)
  if digits.size is not 3 | 5 { return none }
  number = try digits.parse_digits(10)
  if digits.size == 5 { return Range { first: number, last: number } }
  Range { first: number * area_size, last: (number + 1) * area_size - 1 }
}

// Commas have to be between thousands, so that "1,5" isn't taken for 15.
pub fn read_parcels(text: Str) -> Parcels fails Misread {
  typed = unicode.trim(text)
  number = typed.replace(",", "").parse_digits(10) else fail Misread.not_parcels(typed)
  if typed.has(',') and typed != number.with_commas() { fail Misread.not_parcels(typed) }
  Parcels.of(number) else fail Misread.not_parcels(typed)
}

// `taken` has the names of the others of its kind.
pub fn read_name(text: Str, kind: Str, taken: [Text]) -> Text fails Misread {
  name = unicode.trim(text)
  if name.is_empty() { fail Misread.no_name }
  if naming.is_taken(name, taken) { fail Misread.taken(name, kind) }
  name
}

pub fn read_note(text: Str) -> Text { unicode.trim(text) }

pub fn code_text(code: Code) -> Text { code.zero_pad(5) }

pub fn range_text(range: Range) -> Text {
  is_whole_areas = range.first % area_size == 0 and (range.last + 1) % area_size == 0
  (first, last) = if is_whole_areas {
    ((range.first / area_size).zero_pad(3), (range.last / area_size).zero_pad(3))
  } else {
    (code_text(range.first), code_text(range.last))
  }

  if first == last { first } else { "{first}–{last}" }
}

pub fn ranges_text(ranges: [Range]) -> Text { ranges.map(range_text).join(", ") }
