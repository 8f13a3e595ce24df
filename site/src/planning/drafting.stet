// A draft is a plan whose labels haven't been shortened yet. Its labels and wires aren't proved, so
// rules/plans.stet checks them.
import ../rules/codes { Range }
import ../rules/flow { Flow }
import ../rules/plans { Refusal }
import ../rules/scheme { Bin, Place, Scheme, TableId }
import ./destinations
import ./search
import ./trees { Outline, Room }

pub fn draft(flow: Flow) -> Scheme fails Refusal {
  claim if succeeds { result.volumes == flow.scheme.volumes }

  today = flow.scheme
  trucks = destinations.codes_by_truck(flow)
  if trucks.is_empty() { fail Refusal.nothing_served }

  tables = [today.intake] + today.tables.keys().filter(id => id != today.intake)
  outline = Outline {
    tables: tables.map(id => {
      Room { bins: today.tables[id].bins.size, capacity: today.tables[id].capacity }
    }),
    parcels: trucks.map(((_, ranges)) => ranges.sum(it => flow.expected.parcels_in(it))),
  }

  if outline.bins_lacking() > 0 { fail Refusal.too_few_bins(outline.bins_lacking()) }

  // The codes that each table sends to each place.
  var sent = List.filled(tables.size, Map<Place, List<Range>>())
  tree = search.best_tree(outline)
  for truck, (id, ranges) in trucks {
    var next = Place.truck(id)
    for table in tree.way_back(truck) {
      sent[table].get_or_insert(next, []).extend(ranges)
      next = :table(tables[table])
    }
  }

  var drafted = today
  for table, id in tables { relabel(edit drafted, id, sent[table]) }
  drafted
}

// A bin that already goes to one of the places keeps its wire, which saves work on the floor. The
// other places take the other bins, in the order of their codes.
fn relabel(edit drafted: Scheme, id: TableId, sent: Map<Place, List<Range>>) {
  var waiting = sent
    .map((place, ranges) => Bin { label: codes.tidied(ranges), wire: place })
    .sorted_by(bin => bin.label[0].first)

  var kept = List<Bin?>()
  for was in drafted.tables[id].bins {
    found = waiting.find_where(bin => bin.wire == was.wire)
    kept.push(if found is some(at) { waiting.remove(at) } else { none })
  }

  for index, staying in kept {
    bin = staying else (if waiting.is_empty() { Bin {} } else { waiting.remove(0) })
    drafted.set_label(id, index, bin.label)
    drafted.set_wire(id, index, bin.wire)
  }
}
