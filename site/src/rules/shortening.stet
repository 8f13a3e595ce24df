// Joins the ranges on a plan's labels, so that a sorter has fewer to read.
import ./codes { Range }
import ./flow { Flow }
import ./scheme { Bin, Scheme, TableId }
import ./soundness
import ./volumes { Volume }

// In a draft, each label has just the codes that its bin's trucks get.
pub fn shortened(draft: Flow) -> Scheme {
  unserved = soundness.unserved_codes(draft.scheme)
  var scheme = draft.scheme
  for id, table in draft.scheme.tables {
    for index, bin in table.bins {
      scheme.set_label(id, index, shorter_label(draft, unserved, id, bin))
    }
  }

  scheme
}

fn shorter_label(draft: Flow, unserved: [Range], id: TableId, bin: Bin) -> List<Range> {
  expected = draft.scheme.volumes
  labeled = draft.scheme.tables[id].bins.flat_map(it => it.label)
  arriving = draft.streams.filter(it => it.route.visits(id)).map(it => it.range)
  filled = codes.gaps_in(bin.label).filter(gap => {
    would_overlap = not codes.shared([gap], labeled).is_empty()
    not would_overlap
      and have_no_parcels(expected, codes.shared([gap], arriving))
      and not would_misdirect(expected, unserved, bin, gap)
  })

  codes.tidied(bin.label + filled)
}

// A gap with no served code and no parcel is filled at every table on the way. So its codes get as
// far as the truck's bin, and have to be stopped there.
fn would_misdirect(expected: [Volume], unserved: [Range], bin: Bin, gap: Range) -> Bool {
  bin.wire is some(:truck(_)) and unserved.has(gap) and have_no_parcels(expected, [gap])
}

fn have_no_parcels(expected: [Volume], ranges: [Range]) -> Bool {
  ranges.all(range => volumes.parcels_in(expected, range) == 0)
}
