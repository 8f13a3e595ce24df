// Generated schemes, and a slow model that walks one code at a time, for the other tests to share.
import ./codes { Range }
import ./route { Outcome, Route, Stop }
import ./scheme { Place, Scheme, TableId, Truck, TruckId }
import ./volumes { Volume }

// Everything is drawn from a dozen codes, five tables and three trucks, so that things collide.
pub const sample_codes = 12

pub type SampleCode = Int where 0 <= it < sample_codes
pub type OneOfFive = Int where 1 <= it <= 5
pub type OneOfThree = Int where 1 <= it <= 3
pub type Ends = (SampleCode, SampleCode)
pub type Target = table(OneOfFive) | truck(OneOfThree) | nowhere

pub data Sketch {
  bins: List<(OneOfFive, Ends, Ends, Target)>,
  served: [Ends; 3],
  volumes: List<(Ends, u16)>,
}

fn range_of(ends: Ends) -> Range {
  Range { first: min(ends.0, ends.1), last: max(ends.0, ends.1) }
}

pub fn Sketch.scheme(self) -> Scheme {
  var scheme = Scheme(bin_count: 0)
  for number in 2..=5 { _ = scheme.add_table("Table {number}", bin_count: 0) }
  for i, ends in @served {
    _ = scheme.add_truck(Truck { name: "Truck {i + 1}", serves: [range_of(ends)] })
  }

  for (number, some_codes, more_codes, target) in @bins {
    (id, bin) = (TableId(number), scheme.tables[TableId(number)].bins.size)
    scheme.add_bin(id)
    scheme.set_label(id, bin, [range_of(some_codes), range_of(more_codes)])
    scheme.set_wire(id, bin, match target {
      :table(to) => Place.table(TableId(to))
      :truck(to) => Place.truck(TruckId(to))
      :nowhere => none
    })
  }

  scheme.volumes =
    @volumes.map(((ends, parcels)) => Volume { note: "", range: range_of(ends), parcels })
  scheme
}

pub fn walk_slowly(scheme: Scheme, code: Int) -> Route {
  var stops = List<Stop>(), at = scheme.intake
  loop {
    if stops.any(stop => stop.table == at) { return Route { stops, outcome: :looping(at) } }
    bins = scheme.tables[at].bins
    bin = bins.find_where(bin => bin.label.any(range => range.first <= code <= range.last))
    stops.push(Stop { table: at, bin })
    match bins[bin else return Route { stops, outcome: :unassigned }].wire {
      some(:table(next)) => at = next
      some(:truck(id)) => {
        belongs = scheme.trucks[id].serves.any(range => range.first <= code <= range.last)
        return Route { stops, outcome: if belongs { :delivered(id) } else { :misdirected(id) } }
      }
      none => return Route { stops, outcome: :unassigned }
    }
  }
}
