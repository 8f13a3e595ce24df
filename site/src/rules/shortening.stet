// Joins the ranges on a plan's labels, so that a sorter has fewer to read.
import ./census
import ./codes { CodeSet, Range, code_count, covers, last_code }
import ./comparing { is_the_same_floor }
import ./fate { is_handled_at }
import ./route { bin_for, next_place, place_after }
import ./scheme { Bin, Place, Scheme, TableId }
import ./serving
import ./volume_index { VolumeIndex }
import ./volumes { parcels_for }

spec fn is_shortened(draft: Scheme, scheme: Scheme) -> Bool {
  is_the_same_floor(draft, scheme)
    and scheme.tables.keys() == draft.tables.keys()
    and every id, table in draft.tables {
      every index, was in table.bins {
        now = scheme.tables[id].bins[index]
        now.wire == was.wire and only_fills_gaps(draft, id, was.label, now.label)
      }
    }
}

// The label keeps its codes. Any that it gains lie between two of them, and no parcel for those is
// expected at its table.
spec fn only_fills_gaps(draft: Scheme, id: TableId, was: [Range], now: [Range]) -> Bool {
  every code in 0..code_count {
    if covers(now, code) != covers(was, code) {
      codes.is_in_a_gap(was, code)
        and not (is_handled_at(draft, code, id) and parcels_for(draft.volumes, code) != 0)
    }
  }
}

// In a draft, each label has just the codes that its bin's trucks get.
pub fn shortened(draft: Scheme, expected: VolumeIndex) -> Scheme {
  proved require expected.volumes == draft.volumes
  claim is_shortened(draft, result)

  // Nobody has more or less work for it.
  claim every id: TableId { census.load_at(result, id) == census.load_at(draft, id) }
  claim census.handlings(result) == census.handlings(draft)

  served = serving.served_codes(draft)
  var scheme = draft
  for id, _ in draft.tables {
    invariant is_shortened(draft, scheme)

    for index, label in shorter_labels(draft, id, served, expected) {
      invariant is_shortened(draft, scheme)

      scheme.set_label(id, index, label)
    }
  }

  proof takes_the_same_work(draft, scheme)
  scheme
}

// A label for each of the table's bins.
fn shorter_labels(
  draft: Scheme,
  id: TableId,
  served: CodeSet,
  expected: VolumeIndex,
) -> List<List<Range>> {
  proved require expected.volumes == draft.volumes
  claim result.size == draft.tables[id].bins.size
  claim every index, bin in draft.tables[id].bins {
    only_fills_gaps(draft, id, bin.label, result[index])
  }

  bins = draft.tables[id].bins
  labeled = CodeSet(bins.flat_map(it => it.label))
  arriving = CodeSet(codes_sent_to(draft, id))
  var labels = List<List<Range>>()
  for bin in bins {
    filled = codes.gaps_in(bin.label).filter(gap => {
      would_overlap = labeled.meets(gap)
      not would_overlap
        and have_no_parcels(expected, arriving.within(gap))
        and not would_misdirect(bin, gap, served, expected)
    })

    labels.push(codes.tidied(bin.label + filled))
  }

  labels
}

fn codes_sent_to(scheme: Scheme, id: TableId) -> List<Range> {
  claim every code in 0..code_count {
    if is_handled_at(scheme, code, id) { covers(result, code) }
  }

  if id == scheme.intake { return [Range { first: 0, last: last_code }] }
  bins = scheme.tables.values().flat_map(it => it.bins)
  sent = bins.filter(it => it.wire == :table(id)).flat_map(it => it.label)
  prove every bin in bins {
    every code: Int {
      if bin.wire == :table(id) and covers(bin.label, code) { covers(sent, code) }
    }
  }

  prove every code: Int {
    every from: TableId {
      if next_place(scheme, from, code) == Place.table(id) { covers(sent, code) }
    }
  }

  sent
}

// A gap with no served code and no parcel is filled at every table on the way. So its codes get as
// far as the truck's bin, and have to be stopped there. A gap that has a served code is left whole
// at the table where the last such code turns off for its own truck, so none of that gap gets any
// further.
fn would_misdirect(bin: Bin, gap: Range, served: CodeSet, expected: VolumeIndex) -> Bool {
  bin.wire is some(:truck(_)) and not served.meets(gap) and have_no_parcels(expected, [gap])
}

fn have_no_parcels(expected: VolumeIndex, ranges: [Range]) -> Bool {
  claim result == every code: Int {
    not covers(ranges, code) or parcels_for(expected.volumes, code) == 0
  }

  prove every range in ranges {
    every code in range.first..=range.last {
      0 <= parcels_for(expected.volumes, code) <= volumes.expected_in(expected.volumes, range)
    }
  } by {
    volumes.a_code_has_no_more_than_its_range(expected.volumes, range, code)
  }

  ranges.all(range => expected.parcels_in(range) == 0)
}

proof fn takes_the_same_work(draft: Scheme, scheme: Scheme) {
  require is_shortened(draft, scheme)
  claim every id: TableId { census.load_at(scheme, id) == census.load_at(draft, id) }
  claim census.handlings(scheme) == census.handlings(draft)

  prove every code in 0..code_count {
    every handlings: Int {
      parcels_for(draft.volumes, code) == 0
        or place_after(scheme, code, handlings) == place_after(draft, code, handlings)
    }
  } by {
    parcels_keep_their_way(draft, scheme, code, handlings)
  }

  census.loads_add_up_to_the_handlings(draft)
  census.loads_add_up_to_the_handlings(scheme)
}

// By induction, an expected parcel only meets labels that treat it as they did.
proof fn parcels_keep_their_way(draft: Scheme, scheme: Scheme, code: Int, handlings: Int) {
  require is_shortened(draft, scheme) and 0 <= code < code_count
  claim parcels_for(draft.volumes, code) == 0
    or place_after(scheme, code, handlings) == place_after(draft, code, handlings)

  if handlings <= 0 or parcels_for(draft.volumes, code) == 0 { return }
  parcels_keep_their_way(draft, scheme, code, handlings - 1)
  some(:table(id)) = place_after(draft, code, handlings - 1) else return
  was = draft.tables.get(id) else return

  // The parcel is expected at this table, so no label here has gained its code.
  prove is_handled_at(draft, code, id)
  prove every index, bin in was.bins {
    covers(scheme.tables[id].bins[index].label, code) == covers(bin.label, code)
  }

  prove bin_for(scheme.tables[id], code) == bin_for(was, code)
}
