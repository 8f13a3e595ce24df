// Generated schemes, and a slow model that walks one code at a time, for the other tests to share.
import ./codes { Range }
import ./examples
import ./notation
import ./route { Outcome, Route, Stop }
import ./scheme { Place, Scheme, TableId, Truck, TruckId }
import ./volumes { Parcels, Volume }

// Everything is drawn from a dozen pieces of code, five tables and three trucks, so that things
// collide.
const piece_count = 12

pub type Piece = Int where 0 <= it < piece_count
pub type Area = Int where 1 <= it <= 999
pub type OneOfFive = Int where 1 <= it <= 5
pub type OneOfThree = Int where 1 <= it <= 3
pub type Ends = (Piece, Piece)
pub type Target = table(OneOfFive) | truck(OneOfThree) | nowhere

// Where the pieces lie. They're the lowest dozen codes, the highest dozen, the dozen around the
// start of a three-digit area, or else all 100,000 codes, cut at and beside the edges of some
// areas.
pub type Spread = lowest | highest | around(Area) | everywhere

const cuts: List<Int> = [
  0, 1, 99, 100, 200, 10_000, 10_001, 60_650, 99_899, 99_900, 99_998, 99_999, 100_000,
]

// The piece after the last one starts just past its end.
fn Spread.start_of(self, piece: Int) -> Int {
  match self {
    :lowest => piece
    :highest => 100_000 - piece_count + piece
    :around(area) => area * 100 - piece_count / 2 + piece
    :everywhere => cuts[piece]
  }
}

pub fn Spread.range_of(self, ends: Ends) -> Range {
  Range { first: @start_of(min(ends.0, ends.1)), last: @start_of(max(ends.0, ends.1) + 1) - 1 }
}

pub fn Spread.whole(self) -> Range { @range_of((0, piece_count - 1)) }

// The pieces, and any codes below and above them. A sketch treats all the codes of a part alike.
pub fn Spread.parts(self) -> List<Range> {
  var parts = List.filled_by(piece_count, piece => @range_of((piece, piece)))
  if @whole().first > 0 {
    parts.insert(0, Range { first: 0, last: @whole().first - 1 })
  }

  if @whole().last < 99_999 { parts.push(Range { first: @whole().last + 1, last: 99_999 }) }
  parts
}

// The codes at both ends of each part.
pub fn Spread.probes(self) -> List<Int> {
  var probes = List<Int>()
  for part in @parts() {
    probes.push(part.first)
    if part.last > part.first { probes.push(part.last) }
  }

  probes
}

test "the parts have each code once" (spread: Spread) {
  parts = spread.parts()
  expect parts[0].first == 0 and parts.last()?.last == 99_999
  for i in 1..parts.size { expect parts[i].first == parts[i - 1].last + 1 }
  expect Spread.everywhere.whole() == Range { first: 0, last: 99_999 }
}

pub data Sketch {
  spread: Spread,
  bins: List<(OneOfFive, Ends, Ends, Target)>,
  served: [Ends; 3],
  volumes: List<(Ends, u16)>,
}

pub fn Sketch.scheme(self) -> Scheme {
  var scheme = Scheme(bin_count: 0)
  for number in 2..=5 { _ = scheme.add_table("Table {number}", bin_count: 0) }
  for i, ends in @served {
    _ = scheme.add_truck(Truck { name: "Truck {i + 1}", serves: [@spread.range_of(ends)] })
  }

  for (number, some_codes, more_codes, target) in @bins {
    (id, bin) = (TableId(number), scheme.tables[TableId(number)].bins.size)
    scheme.add_bin(id)
    scheme.set_label(id, bin, [@spread.range_of(some_codes), @spread.range_of(more_codes)])
    scheme.set_wire(id, bin, match target {
      :table(to) => Place.table(TableId(to))
      :truck(to) => Place.truck(TruckId(to))
      :nowhere => none
    })
  }

  scheme.volumes =
    @volumes.map(((ends, parcels)) => Volume { note: "", range: @spread.range_of(ends), parcels })
  scheme
}

// A sketch is mostly mistakes. This is a scheme that sorts every piece correctly, with one bin at a
// table for each place that it sends mail to. So a table is full unless it's in `spare_at`.
pub data Center { spread: Spread, ways: [Way; 6], spare_at: OneOfFive? }

// After the intake, two pieces pass these tables, leaving out any repeats, and then board the
// truck.
pub data Way { tables: [OneOfFive; 3], truck: OneOfFive, parcels: u16 }

pub fn Center.scheme(self) -> Scheme {
  var scheme = Scheme(bin_count: 0)
  for number in 2..=5 { _ = scheme.add_table("Table {number}", bin_count: 0) }
  for number in 1..=5 {
    _ = scheme.add_truck(Truck { name: "Truck {number}", serves: [] })
  }

  for i, way in @ways {
    (range, truck) = (@spread.range_of((2 * i, 2 * i + 1)), TruckId(way.truck))
    var passed: List<TableId> = [scheme.intake]
    for number in way.tables {
      if not passed.has(TableId(number)) { passed.push(TableId(number)) }
    }

    for step, id in passed {
      next = if passed.get(step + 1) is some(table) {
        Place.table(table)
      } else {
        Place.truck(truck)
      }

      send(edit scheme, id, range, next)
    }

    scheme.set_served(truck, scheme.trucks[truck].serves + [range])
    scheme.volumes.push(Volume { note: "", range, parcels: way.parcels })
  }

  if @spare_at is some(number) { scheme.add_bin(TableId(number)) }
  scheme
}

fn send(edit scheme: Scheme, id: TableId, range: Range, next: Place) {
  bin = scheme.tables[id].bins.find_where(it => it.wire == next) else scheme.tables[id].bins.size
  if bin == scheme.tables[id].bins.size { scheme.add_bin(id) }
  scheme.set_label(id, bin, scheme.tables[id].bins[bin].label + [range])
  scheme.set_wire(id, bin, next)
}

test "a center delivers every piece" (center: Center) {
  scheme = center.scheme()
  for code in center.spread.probes().filter(it => center.spread.whole().has(it)) {
    expect walk_slowly(scheme, code).outcome is :delivered(_)
  }
}

pub fn walk_slowly(scheme: Scheme, code: Int) -> Route {
  var stops = List<Stop>(), at = scheme.intake
  loop {
    if stops.any(stop => stop.table == at) { return Route { stops, outcome: :looping(at) } }
    bins = scheme.tables[at].bins
    bin = bins.find_where(bin => bin.label.any(range => range.first <= code <= range.last))
    stops.push(Stop { table: at, bin })
    match bins[bin else return Route { stops, outcome: :unassigned }].wire {
      some(:table(next)) => at = next
      some(:truck(id)) => {
        belongs = scheme.trucks[id].serves.any(range => range.first <= code <= range.last)
        return Route { stops, outcome: if belongs { :delivered(id) } else { :misdirected(id) } }
      }
      none => return Route { stops, outcome: :unassigned }
    }
  }
}

// Each bin's label, and the name of the table or truck that it's wired to.
pub type Bins = List<(Text, Text)>

// A floor as someone would describe it. Mail starts at the first table, and each table has just the
// bins that are listed.
pub fn floor(trucks: [(Str, Str)], tables: List<(Text, Bins)>, expected: [(Str, u16)]) -> Scheme {
  var scheme = Scheme(intake_name: tables[0].0, bin_count: 0)
  for (name, _) in tables[1..] { _ = scheme.add_table(name, bin_count: 0) }
  for (name, serves) in trucks {
    _ = scheme.add_truck(Truck { name, serves: notation.read_ranges(serves) })
  }

  for i, (_, bins) in tables {
    id = scheme.tables.key_at(i)
    for bin, (label, to) in bins {
      scheme.add_bin(id)
      scheme.set_label(id, bin, notation.read_ranges(label))
      scheme.set_wire(id, bin, scheme.places().first_where(it => scheme.name_of(it) == to))
    }
  }

  for (range, parcels) in expected {
    scheme.volumes.push(Volume { note: "", range: notation.read_range(range), parcels })
  }

  scheme
}

// North handles 2,000 parcels. If Chicago took Boston's bin at the intake, it would handle 2,900.
pub fn with_north_at(capacity: u16) -> Scheme {
  var scheme = floor(
    [("Boston", "000-299"), ("Chicago", "300-599"), ("Pacific", "600-999")],
    [
      ("Intake", [("000-199", "Boston"), ("200-999", "North")]),
      ("North", [("200-299", "Boston"), ("300-999", "South")]),
      ("South", [("300-599", "Chicago"), ("600-999", "Pacific")]),
    ],
    [("000-199", 1900), ("200-299", 1000), ("300-599", 1000)],
  )
  scheme.set_capacity(TableId(2), capacity)
  scheme
}

// If the intake's second label starts at 400, Chicago's mail is on both of its bins.
pub fn with_a_second_label(label: Str) -> Scheme {
  floor(
    [("Boston", "000-399"), ("Chicago", "400-499"), ("Pacific", "500-999")],
    [
      ("Intake", [("000-499", "East"), (label, "West")]),
      ("East", [("000-399", "Boston"), ("400-499", "West")]),
      ("West", [("400-499", "Chicago"), ("500-999", "Pacific")]),
    ],
    [("400-499", 1000)],
  )
}

// Three trucks serve 600–609, and none serves 900–999. Only 605 is delivered.
pub fn with_a_hub() -> Scheme {
  floor(
    [("Hub", "000-899"), ("Chicago", "600-609"), ("Relief", "600-609")],
    [("Intake", [("605", "Hub"), ("", ""), ("", ""), ("", "")])],
    [("000-999", 1000)],
  )
}

// Intake and Side have two spare bins each. The trucks are City, Hills and Coast.
pub fn two_tables(served: [Str], expected: [(Str, u16)]) -> Scheme {
  spare: Bins = [("", ""), ("", "")]
  floor(
    [("City", served[0]), ("Hills", served[1]), ("Coast", served[2])],
    [("Intake", spare), ("Side", spare)],
    expected,
  )
}

// The example, with this capacity at every table but the intake.
pub fn december_at(capacity: Parcels) -> Scheme {
  var scheme = examples.december()
  for table in 2..=5 { scheme.set_capacity(TableId(table), capacity) }
  scheme
}

pub fn december_with_just_east() -> Scheme {
  var scheme = examples.december()
  for table in 3..=5 { scheme.remove(:table(TableId(table))) }
  scheme
}

// Tables with so many spare bins, of which the first is the intake. Truck n serves area n.
pub fn unwired(bins: [Int], capacity: Parcels, trucks: Int, parcels: fn(Int) -> Int) -> Scheme {
  var scheme = Scheme(bin_count: bins[0])
  for i, count in bins[1..] { _ = scheme.add_table("Table {i + 1}", bin_count: count) }
  for id in scheme.tables.keys() { scheme.set_capacity(id, capacity) }
  for n in 1..=trucks {
    range = Range { first: n * 100, last: n * 100 + 99 }
    _ = scheme.add_truck(Truck { name: "Truck {n}", serves: [range] })
    scheme.volumes.push(Volume { note: "", range, parcels: parcels(n) })
  }

  scheme
}
