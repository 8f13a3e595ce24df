// Puts tables and trucks in columns, so that mail runs from left to right.
import ../rules/scheme { Place, Scheme, TableId }

// The intake is alone in the first column, and the trucks have the last. Every wire leads to a
// later column, except for one that closes a circle or goes back to the intake.
pub fn assign(scheme: Scheme) -> Map<Place, Int> {
  order = upstream_first(scheme)
  var columns =
    Map.of(scheme.tables.keys(), id => (Place.table(id), if id == scheme.intake { 0 } else { 1 }))
  for position, id in order {
    for next in tables_fed_by(scheme, id) {
      if next == scheme.intake or order[..=position].has(next) { continue }
      columns[:table(next)] = max(columns[:table(next)], columns[:table(id)] + 1)
    }
  }

  truck_column = (columns.values().max() else panic("there's always an intake")) + 1
  for id, _ in scheme.trucks { columns[:truck(id)] = truck_column }
  columns
}

// A depth-first search finishes with a table after all those that it feeds.
fn upstream_first(scheme: Scheme) -> List<TableId> {
  var seen = Set<TableId>(), finished = List<TableId>()
  for id in [scheme.intake] + scheme.tables.keys() { search(scheme, id, edit seen, edit finished) }
  finished.reversed()
}

fn search(scheme: Scheme, id: TableId, edit seen: Set<TableId>, edit finished: List<TableId>) {
  if seen.has(id) { return }
  seen.add(id)
  for next in tables_fed_by(scheme, id) { search(scheme, next, edit seen, edit finished) }
  finished.push(id)
}

fn tables_fed_by(scheme: Scheme, id: TableId) -> List<TableId> {
  scheme.tables[id].bins.filter_map(bin => if bin.wire is some(:table(next)) {
    some(next)
  } else {
    none
  })
}
