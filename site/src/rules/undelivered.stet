// A code that isn't delivered yet may be on just the labels that it will need once the mistake is
// mended. Erasing those changes no outcome today, so safety.stet wouldn't notice.
import ./codes { code_count, covers }
import ./fate { has_verdict }
import ./scheme { Bin, Scheme }

// Each code that isn't delivered is on the bins that it was, which are wired as they were.
pub spec fn are_left_alone(before: Scheme, after: Scheme) -> Bool {
  every id, table in before.tables {
    every index, was in table.bins {
      after.tables.has(id)
        and index < after.tables[id].bins.size
        and changes_only_delivered_codes(before, was, after.tables[id].bins[index])
    }
  }
}

spec fn changes_only_delivered_codes(scheme: Scheme, was: Bin, now: Bin) -> Bool {
  every code in 0..code_count {
    treat_alike(was, now, code) or has_verdict(scheme, code, :delivered)
  }
}

spec fn treat_alike(was: Bin, now: Bin, code: Int) -> Bool {
  if covers(was.label, code) {
    covers(now.label, code) and now.wire == was.wire
  } else {
    not covers(now.label, code)
  }
}
