// Reads expected volumes from a spreadsheet's CSV file, whose columns are codes, parcels and a
// note.
import csv
import unicode
import ./notation
import ./volumes { Volume }

pub data BadForecast { reason: Text }

// One bad line refuses the whole file, since half a forecast would give believable, wrong figures.
pub fn read_forecast(text: Str) -> List<Volume> fails BadForecast {
  var reader = csv.reader(text, ','), found = List<Volume>(), is_first = true
  while next_row(edit reader) {
    // A spreadsheet pads each line with empty cells, to the width of the longest.
    last = reader.row.find_last_where(cell => not cell.is_blank()) else continue
    cells = reader.row[..last + 1]
    if not (is_first and is_heading(cells)) { found.push(read_row(cells, reader.line)) }
    is_first = false
  }

  if found.is_empty() { fail BadForecast { reason: "It has no volumes in it." } }
  found
}

fn next_row(edit reader: csv.Reader) -> Bool {
  reader.next() catch error { fail BadForecast { reason: "It isn't a CSV file: {error}." } }
}

// A line that has a figure for its parcels is a volume, even if its codes are missing.
fn is_heading(cells: [Text]) -> Bool {
  not starts_with_a_digit(cells[0]) and not starts_with_a_digit(cells.get(1) else "")
}

fn starts_with_a_digit(cell: Str) -> Bool { has_digit(unicode.trim(cell).first_bytes(1)) }

fn has_digit(text: Str) -> Bool { text.bytes.any(byte => byte.is_digit()) }

fn is_number(text: Str) -> Bool {
  has_digit(text) and unicode.trim(text).bytes.all(byte => byte is '0'..='9' | ',' | '.' | ' ')
}

fn read_row(cells: [Text], line: Int) -> Volume {
  // Without quotes, 3,600 is two cells, and would be read as 3 parcels. A range that's written as
  // 100,149 would be read as 149.
  if cells.size > 3 or is_number(cells.get(2) else "") {
    fail BadForecast {
      reason: "Line {line} has too many commas, or a number for its note. Write it as 100-149,3600,Manhattan.",
    }
  }

  read_volume(cells[0], cells.get(1) else "", cells.get(2) else "") catch misread {
    fail BadForecast { reason: "Line {line}: {misread.advice()}" }
  }
}

pub fn read_volume(range: Str, parcels: Str, note: Str) -> Volume {
  Volume {
    range: notation.read_range(range),
    parcels: notation.read_parcels(parcels),
    note: notation.read_note(note),
  }
}
