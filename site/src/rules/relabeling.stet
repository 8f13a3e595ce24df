// The steps that someone takes on the floor to turn one scheme into another.
import ./comparing { is_the_same_floor }
import ./scheme { Bin, Scheme, TableId }

pub data Relabeling { table: TableId, bin: Int, becomes: Bin }

// A table's bins, once someone has worked down the list of steps.
pub spec fn relabeled(id: TableId, bins: [Bin], steps: [Relabeling]) -> [Bin] {
  claim result.size == bins.size

  last = steps.last() else return bins
  so_far = relabeled(id, bins, steps[..steps.size - 1])
  if last.table != id or last.bin < 0 or last.bin >= bins.size { return so_far }
  so_far.with_item_at(last.bin, last.becomes)
}

// Doing the steps gives every table the bins that it has in `after`. Each changes a bin that's
// there, and no bin is named twice.
pub spec fn are_the_steps(before: Scheme, after: Scheme, steps: [Relabeling]) -> Bool {
  (every id, table in before.tables {
    after.tables.get(id)?.bins == relabeled(id, table.bins, steps)
  })
    and (every step in steps { is_needed(before, after, step) })
    and steps.all_distinct(step => (step.table, step.bin))
}

spec fn is_needed(before: Scheme, after: Scheme, step: Relabeling) -> Bool {
  bin_at(after, step.table, step.bin) == step.becomes
    and bin_at(before, step.table, step.bin) is some(was)
    and was != step.becomes
}

spec fn bin_at(scheme: Scheme, id: TableId, bin: Int) -> Bin? {
  table = try scheme.tables.get(id)
  table.bins.get(bin)
}

pub fn steps_between(before: Scheme, after: Scheme) -> List<Relabeling> {
  proved require is_the_same_floor(before, after)
  claim are_the_steps(before, after, result)

  var steps = List<Relabeling>()
  for id, _ in after.tables {
    invariant every step in steps { not _rest.has(step.table) and is_needed(before, after, step) }
    invariant every done, table in after.tables {
      _rest.has(done) or misses_no_bin(before, after, done, table.bins.size, steps)
    }

    steps += steps_at(before, after, id)
  }

  prove every id, table in before.tables {
    relabeled(id, table.bins, steps) == after.tables[id].bins
  } by {
    changes_just_the_named_bins(id, table.bins, after.tables[id].bins, steps)
  }

  steps
}

fn steps_at(before: Scheme, after: Scheme, id: TableId) -> List<Relabeling> {
  proved require is_the_same_floor(before, after) and after.tables.has(id)
  claim every step in result { step.table == id and is_needed(before, after, step) }
  claim misses_no_bin(before, after, id, after.tables[id].bins.size, result)
  claim result.all_distinct(step => step.bin)

  var steps = List<Relabeling>()
  for bin, becomes in after.tables[id].bins {
    if becomes != before.tables[id].bins[bin] { steps.push(Relabeling { table: id, bin, becomes }) }
  }

  steps
}

// Whether there's a step for each of the table's first `count` bins that has to change.
spec fn misses_no_bin(
  before: Scheme,
  after: Scheme,
  id: TableId,
  count: Int,
  steps: [Relabeling],
) -> Bool {
  every bin in 0..count {
    bin_at(before, id, bin) == bin_at(after, id, bin) or names(steps, id, bin)
  }
}

spec fn names(steps: [Relabeling], id: TableId, bin: Int) -> Bool {
  steps.any(step => step.table == id and step.bin == bin)
}

proof fn changes_just_the_named_bins(id: TableId, bins: [Bin], wanted: [Bin], steps: [Relabeling]) {
  require bins.size == wanted.size
  require every step in steps { step.table != id or wanted.get(step.bin) == step.becomes }
  claim every bin in 0..bins.size {
    relabeled(id, bins, steps)[bin] == if names(steps, id, bin) { wanted[bin] } else { bins[bin] }
  }

  if steps.size > 0 {
    changes_just_the_named_bins(id, bins, wanted, steps[..steps.size - 1])
  }
}
