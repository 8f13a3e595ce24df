// A slow model that walks one code at a time, for the tests to compare the real code with.
import ../rules/route { Route, Stop }
import ../rules/scheme { Scheme, TableId }
import ../rules/volumes
import ./generated { Spread }

pub fn walk_slowly(scheme: Scheme, code: Int) -> Route {
  var stops = List<Stop>(), at = scheme.intake
  loop {
    if stops.any(stop => stop.table == at) { return Route { stops, outcome: :looping(at) } }
    bins = scheme.tables[at].bins
    bin = bins.find_where(bin => bin.label.any(range => range.first <= code <= range.last))
    stops.push(Stop { table: at, bin })
    match bins[bin else return Route { stops, outcome: :unassigned }].wire {
      some(:table(next)) => at = next
      some(:truck(id)) => {
        belongs = scheme.trucks[id].serves.any(range => range.first <= code <= range.last)
        return Route { stops, outcome: if belongs { :delivered(id) } else { :misdirected(id) } }
      }
      none => return Route { stops, outcome: :unassigned }
    }
  }
}

pub fn load_slowly(scheme: Scheme, spread: Spread, id: TableId) -> Int {
  spread.parts()
    .filter(part => walk_slowly(scheme, part.first).visits(id))
    .sum(part => volumes.parcels_in(scheme.volumes, part))
}

// Each pair of bins that both have the code, as a table, an upper bin and a lower one.
pub fn pairs_sharing(scheme: Scheme, code: Int) -> List<(TableId, Int, Int)> {
  var pairs = List<(TableId, Int, Int)>()
  for id, table in scheme.tables {
    has_code = table.bins.map(bin => bin.label.any(range => range.first <= code <= range.last))
    for lower in 0..has_code.size {
      for upper in 0..lower {
        if has_code[upper] and has_code[lower] { pairs.push((id, upper, lower)) }
      }
    }
  }

  pairs
}
