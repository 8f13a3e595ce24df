// Writes a scheme's bins as text, for the tests to compare.
import ../rules/notation
import ../rules/scheme { Bin, Scheme }

// Gives "000–399 to East", "000–399 to nothing" or "spare".
pub fn bin_text(scheme: Scheme, bin: Bin) -> Text {
  if bin.is_spare() { return "spare" }
  place = bin.wire.map(it => scheme.name_of(it)) else "nothing"
  "{notation.ranges_text(bin.label)} to {place}"
}

pub fn bins_at(scheme: Scheme, table_name: Str) -> List<Text> {
  table = scheme.tables.values().first_where(it => it.name == table_name)
    else panic("the scheme has that table")
  table.bins.map(bin => bin_text(scheme, bin))
}
