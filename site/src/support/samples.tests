// Schemes that are written out by hand, for the tests that share them.
import ../rules/codes { Range }
import ../rules/examples
import ../rules/notation
import ../rules/scheme { Scheme, TableId, Truck }
import ../rules/volumes { Parcels, Volume }

// Each bin's label, and the name of the table or truck that it's wired to.
pub type Bins = List<(Text, Text)>

// A scheme as someone would describe it. Mail starts at the first table, and each table has just
// the bins that are listed.
pub fn scheme_of(
  trucks: [(Str, Str)],
  tables: List<(Text, Bins)>,
  expected: [(Str, u16)],
) -> Scheme {
  var scheme = Scheme(intake_name: tables[0].0, bin_count: 0)
  for (name, _) in tables[1..] { _ = scheme.add_table(name, bin_count: 0) }
  for (name, serves) in trucks {
    _ = scheme.add_truck(Truck { name, serves: notation.read_ranges(serves) })
  }

  for i, (_, bins) in tables {
    id = scheme.tables.key_at(i)
    for bin, (label, to) in bins {
      scheme.add_bin(id)
      scheme.set_label(id, bin, notation.read_ranges(label))
      scheme.set_wire(id, bin, scheme.places().first_where(it => scheme.name_of(it) == to))
    }
  }

  for (range, parcels) in expected {
    scheme.volumes.push(Volume { note: "", range: notation.read_range(range), parcels })
  }

  scheme
}

// North handles 2,000 parcels. If Chicago took Boston's bin at the intake, it would handle 2,900.
pub fn with_north_at(capacity: u16) -> Scheme {
  var scheme = scheme_of(
    [("Boston", "000-299"), ("Chicago", "300-599"), ("Pacific", "600-999")],
    [
      ("Intake", [("000-199", "Boston"), ("200-999", "North")]),
      ("North", [("200-299", "Boston"), ("300-999", "South")]),
      ("South", [("300-599", "Chicago"), ("600-999", "Pacific")]),
    ],
    [("000-199", 1900), ("200-299", 1000), ("300-599", 1000)],
  )
  scheme.set_capacity(TableId(2), capacity)
  scheme
}

// If the intake's second label starts at 400, Chicago's mail is on both of its bins.
pub fn with_a_second_label(label: Str) -> Scheme {
  scheme_of(
    [("Boston", "000-399"), ("Chicago", "400-499"), ("Pacific", "500-999")],
    [
      ("Intake", [("000-499", "East"), (label, "West")]),
      ("East", [("000-399", "Boston"), ("400-499", "West")]),
      ("West", [("400-499", "Chicago"), ("500-999", "Pacific")]),
    ],
    [("400-499", 1000)],
  )
}

// Three trucks serve 600–609, and none serves 900–999. Only 605 is delivered.
pub fn with_a_hub() -> Scheme {
  scheme_of(
    [("Hub", "000-899"), ("Chicago", "600-609"), ("Relief", "600-609")],
    [("Intake", [("605", "Hub"), ("", ""), ("", ""), ("", "")])],
    [("000-999", 1000)],
  )
}

// Intake and Side have two spare bins each. The trucks are City, Hills and Coast.
pub fn two_tables(served: [Str], expected: [(Str, u16)]) -> Scheme {
  spare: Bins = [("", ""), ("", "")]
  scheme_of(
    [("City", served[0]), ("Hills", served[1]), ("Coast", served[2])],
    [("Intake", spare), ("Side", spare)],
    expected,
  )
}

pub fn december_after(change: fn(edit Scheme)) -> Scheme {
  var scheme = examples.december()
  change(edit scheme)
  scheme
}

// The example, with this capacity at every table but the intake.
pub fn december_at(capacity: Parcels) -> Scheme {
  var scheme = examples.december()
  for table in 2..=5 { scheme.set_capacity(TableId(table), capacity) }
  scheme
}

pub fn december_with_just_east() -> Scheme {
  var scheme = examples.december()
  for table in 3..=5 { scheme.remove(:table(TableId(table))) }
  scheme
}

// Tables with so many spare bins, of which the first is the intake. Truck n serves area n.
pub fn unwired(bins: [Int], capacity: Parcels, trucks: Int, parcels: fn(Int) -> Int) -> Scheme {
  var scheme = Scheme(bin_count: bins[0])
  for i, count in bins[1..] { _ = scheme.add_table("Table {i + 1}", bin_count: count) }
  for id in scheme.tables.keys() { scheme.set_capacity(id, capacity) }
  for n in 1..=trucks {
    range = Range { first: n * 100, last: n * 100 + 99 }
    _ = scheme.add_truck(Truck { name: "Truck {n}", serves: [range] })
    scheme.volumes.push(Volume { note: "", range, parcels: parcels(n) })
  }

  scheme
}

// Thirty tables with five spare bins each, and a hundred trucks. Truck n gets n × n parcels.
pub fn thirty_tables(capacity: Parcels = 1_000_000) -> Scheme {
  unwired([5; 30], capacity, 100, n => n * n)
}
