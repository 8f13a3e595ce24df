// Types whose generated values each stand for a scheme: a Sketch for one that's full of mistakes,
// and a Center for one that sorts correctly.
import ../rules/codes { Range }
import ../rules/scheme { Place, Scheme, TableId, Truck, TruckId }
import ../rules/volumes { Volume }
import ./slow_model { walk_slowly }

// Everything is drawn from a dozen pieces of code, five tables and three trucks, so that things
// collide.
const piece_count = 12

pub type Piece = Int where 0 <= it < piece_count
pub type Area = Int where 1 <= it <= 999
pub type OneOfFive = Int where 1 <= it <= 5
pub type OneOfThree = Int where 1 <= it <= 3
pub type Ends = (Piece, Piece)
pub type Target = table(OneOfFive) | truck(OneOfThree) | nowhere

// Where the pieces lie. They're the lowest dozen codes, the highest dozen, the dozen around the
// start of a three-digit area, or else all 100,000 codes, cut at and beside the edges of some
// areas.
pub type Spread = lowest | highest | around(Area) | everywhere

const cuts: List<Int> = [
  0, 1, 99, 100, 200, 10_000, 10_001, 60_650, 99_899, 99_900, 99_998, 99_999, 100_000,
]

// The piece after the last one starts just past its end.
fn Spread.start_of(self, piece: Int) -> Int {
  match self {
    :lowest => piece
    :highest => 100_000 - piece_count + piece
    :around(area) => area * 100 - piece_count / 2 + piece
    :everywhere => cuts[piece]
  }
}

pub fn Spread.range_of(self, ends: Ends) -> Range {
  Range { first: @start_of(min(ends.0, ends.1)), last: @start_of(max(ends.0, ends.1) + 1) - 1 }
}

pub fn Spread.whole(self) -> Range { @range_of((0, piece_count - 1)) }

// The pieces, and any codes below and above them. A sketch treats all the codes of a part alike.
pub fn Spread.parts(self) -> List<Range> {
  var parts = List.filled_by(piece_count, piece => @range_of((piece, piece)))
  if @whole().first > 0 {
    parts.insert(0, Range { first: 0, last: @whole().first - 1 })
  }

  if @whole().last < 99_999 { parts.push(Range { first: @whole().last + 1, last: 99_999 }) }
  parts
}

// The codes at both ends of each part.
pub fn Spread.probes(self) -> List<Int> {
  var probes = List<Int>()
  for part in @parts() {
    probes.push(part.first)
    if part.last > part.first { probes.push(part.last) }
  }

  probes
}

pub data Sketch {
  spread: Spread,
  bins: List<(OneOfFive, Ends, Ends, Target)>,
  served: [Ends; 3],
  volumes: List<(Ends, u16)>,
}

pub fn Sketch.scheme(self) -> Scheme {
  var scheme = Scheme(bin_count: 0)
  for number in 2..=5 { _ = scheme.add_table("Table {number}", bin_count: 0) }
  for i, ends in @served {
    _ = scheme.add_truck(Truck { name: "Truck {i + 1}", serves: [@spread.range_of(ends)] })
  }

  for (number, some_codes, more_codes, target) in @bins {
    (id, bin) = (TableId(number), scheme.tables[TableId(number)].bins.size)
    scheme.add_bin(id)
    scheme.set_label(id, bin, [@spread.range_of(some_codes), @spread.range_of(more_codes)])
    scheme.set_wire(id, bin, match target {
      :table(to) => Place.table(TableId(to))
      :truck(to) => Place.truck(TruckId(to))
      :nowhere => none
    })
  }

  scheme.volumes =
    @volumes.map(((ends, parcels)) => Volume { note: "", range: @spread.range_of(ends), parcels })
  scheme
}

// A sketch seldom delivers much by itself. So this gives each table a last bin that passes on
// whatever is left, and has two of the trucks serve every code.
pub fn Sketch.busy_scheme(self, spare_at: [OneOfFive]) -> Scheme {
  everything = @spread.whole()
  var scheme = @scheme()
  for number in 1..=5 {
    (id, bin) = (TableId(number), scheme.tables[TableId(number)].bins.size)
    left = codes.without([everything], scheme.tables[id].bins.flat_map(it => it.label))
    scheme.add_bin(id)
    scheme.set_label(id, bin, left)
    scheme.set_wire(
      id,
      bin,
      if number < 5 {
        Place.table(TableId(number + 1))
      } else {
        Place.truck(scheme.trucks.key_at(0))
      },
    )
  }

  for number in spare_at { scheme.add_bin(TableId(number)) }
  for id in scheme.trucks.keys()[..2] { scheme.set_served(id, [everything]) }
  scheme.volumes.push(Volume { note: "", range: everything, parcels: 120 })
  scheme
}

// A sketch is mostly mistakes. This is a scheme that sorts every piece correctly, with one bin at a
// table for each place that it sends mail to. So a table is full unless it's in `spare_at`.
pub data Center { spread: Spread, ways: [Way; 6], spare_at: OneOfFive? }

// After the intake, two pieces pass these tables, leaving out any repeats, and then board the
// truck.
pub data Way { tables: [OneOfFive; 3], truck: OneOfFive, parcels: u16 }

pub fn Center.scheme(self) -> Scheme {
  var scheme = Scheme(bin_count: 0)
  for number in 2..=5 { _ = scheme.add_table("Table {number}", bin_count: 0) }
  for number in 1..=5 {
    _ = scheme.add_truck(Truck { name: "Truck {number}", serves: [] })
  }

  for i, way in @ways {
    (range, truck) = (@spread.range_of((2 * i, 2 * i + 1)), TruckId(way.truck))
    var passed: List<TableId> = [scheme.intake]
    for number in way.tables {
      if not passed.has(TableId(number)) { passed.push(TableId(number)) }
    }

    for step, id in passed {
      next = if passed.get(step + 1) is some(table) {
        Place.table(table)
      } else {
        Place.truck(truck)
      }

      send(edit scheme, id, range, next)
    }

    scheme.set_served(truck, scheme.trucks[truck].serves + [range])
    scheme.volumes.push(Volume { note: "", range, parcels: way.parcels })
  }

  if @spare_at is some(number) { scheme.add_bin(TableId(number)) }
  scheme
}

fn send(edit scheme: Scheme, id: TableId, range: Range, next: Place) {
  bin = scheme.tables[id].bins.find_where(it => it.wire == next) else scheme.tables[id].bins.size
  if bin == scheme.tables[id].bins.size { scheme.add_bin(id) }
  scheme.set_label(id, bin, scheme.tables[id].bins[bin].label + [range])
  scheme.set_wire(id, bin, next)
}

pub data Stray { table: OneOfFive, piece: Piece, to: OneOfFive }

// A correct scheme, with two more bins that may overlap others. Each has half of some way's codes.
pub fn Center.scheme_with(self, strays: [Stray; 2]) -> Scheme {
  var scheme = @scheme()
  for stray in strays {
    (id, bin) = (TableId(stray.table), scheme.tables[TableId(stray.table)].bins.size)
    scheme.add_bin(id)
    scheme.set_label(id, bin, [@spread.range_of((stray.piece, stray.piece))])
    scheme.set_wire(id, bin, :table(TableId(stray.to)))
  }

  scheme
}

test "a spread's parts have each code once" (spread: Spread) {
  parts = spread.parts()
  expect parts[0].first == 0 and parts.last()?.last == 99_999
  for i in 1..parts.size { expect parts[i].first == parts[i - 1].last + 1 }
  expect Spread.everywhere.whole() == Range { first: 0, last: 99_999 }
}

test "a center delivers every piece" (center: Center) {
  scheme = center.scheme()
  for code in center.spread.probes().filter(it => center.spread.whole().has(it)) {
    expect walk_slowly(scheme, code).outcome is :delivered(_)
  }
}
