// Ways to compare a scheme with what a suggestion or a plan would make of it.
import ./census
import ./codes { are_apart, code_count }
import ./flow { Flow, Stream }
import ./scheme { Scheme, TableId }
import ./tally

// Only the bins' labels and wires may differ. So no table or bin comes or goes, and a saving can't
// come from expecting less mail.
pub spec fn is_the_same_floor(before: Scheme, after: Scheme) -> Bool {
  after.intake == before.intake
    and after.trucks == before.trucks
    and after.volumes == before.volumes
    and (every id, _ in after.tables { before.tables.has(id) })
    and every id, table in before.tables {
      after.tables.has(id)
        and after.tables[id].name == table.name
        and after.tables[id].capacity == table.capacity
        and after.tables[id].bins.size == table.bins.size
    }
}

pub fn has_the_same_floor(before: Scheme, after: Scheme) -> Bool {
  claim result == is_the_same_floor(before, after)

  if after.intake != before.intake or after.trucks != before.trucks { return false }
  if after.volumes != before.volumes { return false }
  if not after.tables.all((id, _) => before.tables.has(id)) { return false }
  before.tables.all((id, was) => {
    now = after.tables.get(id) else return false
    now.name == was.name and now.capacity == was.capacity and now.bins.size == was.bins.size
  })
}

pub data LoadChange { table: TableId, before: Int, after: Int }

// Whether these are just the tables whose loads change, each once and with its true loads.
pub spec fn are_the_load_changes(before: Scheme, after: Scheme, loads: [LoadChange]) -> Bool {
  loads.all_distinct(it => it.table)
    and (every it in loads {
      before.tables.has(it.table)
        and it.before == census.load_at(before, it.table)
        and it.after == census.load_at(after, it.table)
    })
    and every id, _ in before.tables {
      loads.any(it => it.table == id) == (census.load_at(before, id) != census.load_at(after, id))
    }
}

pub fn load_changes(before: Flow, after: Flow) -> List<LoadChange> {
  claim are_the_load_changes(before.scheme, after.scheme, result)

  loads = before.scheme.tables.keys().map(table => {
    LoadChange { table, before: tally.load_at(before, table), after: tally.load_at(after, table) }
  })

  loads.filter(it => it.before != it.after)
}

// Whether `agree` is true of each stream from before and each from after that shares a code with
// it.
pub fn all_streams_agree(before: Flow, after: Flow, agree: fn(Stream, Stream) -> Bool) -> Bool {
  claim result == every was in before.streams {
    every now in after.streams { are_apart(was.range, now.range) or agree(was, now) }
  }

  before.streams.all(was => after.streams_in(was.range).all(now => agree(was, now)))
}

// If comparing two streams settles a rule for the codes that they share, then `all_streams_agree`
// settles it for every code.
pub proof fn streams_speak_for_codes(
  before: Flow,
  after: Flow,
  agree: fn(Stream, Stream) -> Bool,
  holds_for: fn(Int) -> Bool,
) {
  require every was in before.streams {
    every now in after.streams {
      every code in max(was.range.first, now.range.first)..=min(was.range.last, now.range.last) {
        holds_for(code) == agree(was, now)
      }
    }
  }

  claim all_streams_agree(before, after, agree) == every code in 0..code_count { holds_for(code) }

  // Two streams that aren't apart both have the later of their first codes.
  prove every was in before.streams {
    every now in after.streams {
      are_apart(was.range, now.range)
        or agree(was, now) == holds_for(max(was.range.first, now.range.first))
    }
  }

  prove every code in 0..code_count {
    before.streams.any(it => it.range.has(code)) and after.streams.any(it => it.range.has(code))
  } by {
    before.has_a_stream(code)
    after.has_a_stream(code)
  }
}
