// How a bin's card is split into parts that each fit a sheet of Letter or A4.
import ../rules/codes { Range }

// These follow from the print styles in bin_cards.css, and leave room for wide margins and letters.
const rows_a_sheet = 14
const letters_a_row = 20

// A wide card has two columns of ranges, and no other card beside it.
pub data PrintedCard { is_wide: Bool, parts: List<List<Range>> }

// `names` is the text that every part repeats.
pub fn PrintedCard.new(label: [Range], names: Str) -> PrintedCard {
  // The parts have the whole label, in order.
  claim result.parts.flat_map(part => part) == label

  rows = max(rows_a_sheet - names.char_count() / letters_a_row, 1)
  var parts = List<List<Range>>(), done = 0
  while done < label.size {
    end = min(done + 2 * rows, label.size)
    parts.push(label[done..end])
    done = end
  }

  PrintedCard { is_wide: label.size > rows, parts }
}
