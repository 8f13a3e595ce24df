// The rule that every suggestion has to keep, and the check that decides whether one does.
import ./codes { Range, code_count }
import ./fate { boards }
import ./flow { Flow }
import ./scheme { Scheme, TruckId }

// No table gains a bin, the trucks serve what they did, and every code boards the truck that it
// did.
pub spec fn is_safe(before: Scheme, after: Scheme) -> Bool {
  after.trucks == before.trucks
    and (every id, table in after.tables {
      before.tables.has(id) and table.bins.size == before.tables[id].bins.size
    })
    and every code in 0..code_count {
      every truck: TruckId { boards(after, code, truck) == boards(before, code, truck) }
    }
}

pub fn check_change(before: Flow, after: Flow) -> Bool {
  claim if result { is_safe(before.scheme, after.scheme) }

  if after.scheme.trucks != before.scheme.trucks { return false }
  if not has_the_same_bins(before.scheme, after.scheme) { return false }
  if not streams_agree(before, after) { return false }
  prove every code in 0..code_count {
    every truck: TruckId {
      boards(after.scheme, code, truck) == boards(before.scheme, code, truck)
    }
  } by {
    agreeing_streams_board_alike(before, after, code)
  }

  true
}

fn has_the_same_bins(before: Scheme, after: Scheme) -> Bool {
  after.tables.all((id, table) => before.tables.get(id)?.bins.size == table.bins.size)
}

fn streams_agree(before: Flow, after: Flow) -> Bool {
  before.streams.all(was => after.streams.all(now => {
    are_apart(was.range, now.range) or was.route.truck() == now.route.truck()
  }))
}

fn are_apart(a: Range, b: Range) -> Bool { a.last < b.first or b.last < a.first }

proof fn agreeing_streams_board_alike(before: Flow, after: Flow, code: Int) {
  require 0 <= code < code_count and streams_agree(before, after)
  claim every truck: TruckId {
    boards(after.scheme, code, truck) == boards(before.scheme, code, truck)
  }

  before.has_a_stream(code)
  after.has_a_stream(code)
  was = before.streams.first_where(stream => stream.range.has(code)) else return
  now = after.streams.first_where(stream => stream.range.has(code)) else return
  fate.boards_only_the_truck_of_its_route(before.scheme, code, was.route)
  fate.boards_only_the_truck_of_its_route(after.scheme, code, now.route)
}
