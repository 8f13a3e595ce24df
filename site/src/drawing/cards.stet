// The sizes of the cards that stand for tables and trucks, and the text that fits on them.
import ../rules/codes { Range }
import ../rules/notation
import ../rules/scheme { Bin, Place, Scheme, Table }

pub const card_width = 188
pub const truck_height = 52
pub const heading_height = 50
pub const line_height = 16
pub const row_padding = 5

const foot_height = 8
const letters_a_line = 18
const most_lines = 3

// A long label wraps, and a very long one ends by saying how many ranges are left out.
pub fn label_lines(label: [Range]) -> List<Text> {
  var lines = List<List<Range>>()
  for range in label {
    if edit lines.last() is some(line)
        and notation.ranges_text(line + [range]).char_count() <= letters_a_line {
      line.push(range)
    } else {
      lines.push([range])
    }
  }

  texts = lines.map(line => notation.ranges_text(line))
  if texts.size <= most_lines { return texts }
  texts[..most_lines - 1] + ["and {lines[most_lines - 1..].sum(line => line.size)} more"]
}

pub fn shortened(text: Str, most_letters: Int) -> Text {
  if text.char_count() <= most_letters { return text }
  var short = ""
  for letter in text.chars {
    if short.char_count() == most_letters - 1 { break }
    short.push_char(letter)
  }

  "{short}…"
}

pub fn row_height(bin: Bin) -> Int {
  max(label_lines(bin.label).size, 1) * line_height + 2 * row_padding
}

// How far a bin's row is from the top of its card.
pub fn row_top(table: Table, bin: Size) -> Int {
  heading_height + table.bins[..bin].sum(row_height)
}

pub fn row_middle(table: Table, bin: Size) -> Int {
  row_top(table, bin) + row_height(table.bins[bin]) / 2
}

pub fn height_of(scheme: Scheme, place: Place) -> Int {
  match place {
    :table(id) => row_top(scheme.tables[id], scheme.tables[id].bins.size) + foot_height
    :truck(_) => truck_height
  }
}
