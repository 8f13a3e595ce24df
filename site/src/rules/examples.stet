// The scheme that the page opens with.
import ./codes { Range }
import ./notation
import ./scheme { Place, Scheme, TableId, Truck }
import ./volumes { Parcels, Volume }

// A first attempt with one mistake of each kind, and its busiest mail taking the longest way round.
pub fn december() -> Scheme {
  var scheme = Scheme()
  east = scheme.add_table("East", bin_count: 3)
  central = scheme.add_table("Central", bin_count: 3)
  west = scheme.add_table("West", bin_count: 3)
  northeast = scheme.add_table("Northeast", bin_count: 3)

  boston = add_truck(edit scheme, "Boston", "000-005, 010-069")
  new_york = add_truck(edit scheme, "New York", "070-149")
  washington = add_truck(edit scheme, "Washington", "150-269")
  atlanta = add_truck(edit scheme, "Atlanta", "006-009, 270-399")
  chicago = add_truck(edit scheme, "Chicago", "400-699")
  dallas = add_truck(edit scheme, "Dallas", "700-799")
  denver = add_truck(edit scheme, "Denver", "800-888")
  pacific = add_truck(edit scheme, "Pacific", "889-999")

  intake = scheme.intake
  set_up(edit scheme, intake, 30_000, [
    ("000-399", :table(east)),
    ("400-799", :table(central)),
    ("800-999", :table(west)),
  ])
  set_up(edit scheme, east, 10_000, [
    ("000-149", :table(northeast)),
    ("150-269", washington),
    ("270-399", atlanta),
  ])
  set_up(edit scheme, northeast, 10_000, [
    ("000-005, 010-069", boston),
    ("070-149", new_york),
    ("006-009", :table(east)),
  ])
  set_up(edit scheme, central, 8000, [("400-699", chicago), ("690-799", dallas)])
  set_up(edit scheme, west, 8000, [("800-898", denver), ("899-994", pacific)])

  scheme.volumes = [
    volume("Puerto Rico", "006-009", 200),
    volume("New England", "010-069", 1800),
    volume("New York and New Jersey", "070-149", 2400),
    volume("Manhattan gift rush", "100-102", 3600),
    volume("Mid-Atlantic", "150-269", 1200),
    volume("Southeast", "270-399", 2600),
    volume("Midwest", "400-699", 3000),
    volume("Chicago", "606-608", 900),
    volume("South Central", "700-799", 2000),
    volume("Mountain states", "800-888", 890),
    volume("Nevada", "889-898", 310),
    volume("California", "900-961", 3720),
    volume("Hawaii and Northwest", "967-994", 1230),
    volume("Alaska", "995-999", 150),
  ]

  scheme
}

fn add_truck(edit scheme: Scheme, name: Str, serves: Str) -> Place {
  :truck(scheme.add_truck(Truck { name, serves: ranges(serves) }))
}

fn set_up(edit scheme: Scheme, id: TableId, capacity: Parcels, bins: [(Str, Place)]) {
  scheme.set_capacity(id, capacity)
  for bin, (label, wire) in bins {
    scheme.set_label(id, bin, ranges(label))
    scheme.set_wire(id, bin, wire)
  }
}

fn volume(note: Str, range: Str, parcels: Parcels) -> Volume {
  Volume { note, range: ranges(range)[0], parcels }
}

fn ranges(text: Str) -> List<Range> {
  notation.read_ranges(text) catch _ { panic("the example's ranges are well written") }
}
