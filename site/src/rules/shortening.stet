// Joins the ranges on a plan's labels, so that a sorter has fewer to read.
import ./codes { Range, last_code }
import ./scheme { Bin, Scheme, TableId }
import ./soundness
import ./volumes { Volume }

// In a draft, each label has just the codes that its bin's trucks get.
pub fn shortened(draft: Scheme) -> Scheme {
  unserved = soundness.unserved_codes(draft)
  var scheme = draft
  for id, table in draft.tables {
    for index, bin in table.bins {
      scheme.set_label(id, index, shorter_label(draft, unserved, id, bin))
    }
  }

  scheme
}

fn shorter_label(draft: Scheme, unserved: [Range], id: TableId, bin: Bin) -> List<Range> {
  expected = draft.volumes
  labeled = draft.tables[id].bins.flat_map(it => it.label)
  arriving = codes_sent_to(draft, id)
  filled = codes.gaps_in(bin.label).filter(gap => {
    would_overlap = not codes.shared([gap], labeled).is_empty()
    not would_overlap
      and have_no_parcels(expected, codes.shared([gap], arriving))
      and not would_misdirect(expected, unserved, bin, gap)
  })

  codes.tidied(bin.label + filled)
}

fn codes_sent_to(scheme: Scheme, id: TableId) -> List<Range> {
  if id == scheme.intake { return [Range { first: 0, last: last_code }] }
  bins = scheme.tables.values().flat_map(it => it.bins)
  bins.filter(it => it.wire == :table(id)).flat_map(it => it.label)
}

// A gap with no served code and no parcel is filled at every table on the way. So its codes get as
// far as the truck's bin, and have to be stopped there.
fn would_misdirect(expected: [Volume], unserved: [Range], bin: Bin, gap: Range) -> Bool {
  bin.wire is some(:truck(_)) and unserved.has(gap) and have_no_parcels(expected, [gap])
}

fn have_no_parcels(expected: [Volume], ranges: [Range]) -> Bool {
  ranges.all(range => volumes.parcels_in(expected, range) == 0)
}
