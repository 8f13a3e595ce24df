// Adds up a flow: what becomes of the mail, and how much work it is.
import ./adding_up { codes_of_streams, ends_with, is_handled, parcels_of_streams }
import ./census
import ./codes { code_count }
import ./flow { Flow, Stream }
import ./route { Stop }
import ./scheme { TableId, TruckId }
import ./verdicts { Verdict, verdict_of }

pub data Amount { codes: Int = 0, parcels: Int = 0 }

// How much of the mail gets each verdict, in the order of `Verdict.all`.
pub fn by_verdict(flow: Flow) -> [Amount; 4] {
  // Each total has just the codes that end up that way, and just their parcels.
  claim every verdict: Verdict {
    result[Int(verdict)].codes == census.codes_with(flow.scheme, verdict)
      and result[Int(verdict)].parcels == census.parcels_with(flow.scheme, verdict)
  } by {
    adding_up.verdicts_agree(flow, verdict)
  }

  // No code or parcel is left out, or counted twice.
  claim result.sum(it => it.codes) == code_count
  claim result.sum(it => it.parcels) == flow.scheme.volumes.sum(volume => volume.parcels)

  var amounts = [Amount {}; 4]
  for done, stream in flow.streams {
    invariant amounts.sum(it => it.codes) == flow.streams[..done].sum(it => it.range.code_count())
    invariant amounts.sum(it => it.parcels) == flow.streams[..done].sum(it => it.parcels)
    invariant every verdict: Verdict {
      so_far = amounts[Int(verdict)]
      so_far.codes == codes_of_streams(flow.streams[..done], it => ends_with(it, verdict))
        and so_far.parcels == parcels_of_streams(flow.streams[..done], it => ends_with(it, verdict))
    }

    edit amount = amounts[Int(verdict_of(stream.route.outcome))]
    amount.codes += stream.range.code_count()
    amount.parcels += stream.parcels
  }

  amounts
}

pub fn all_parcels(flow: Flow) -> Int {
  claim result == flow.scheme.volumes.sum(volume => volume.parcels)

  flow.streams.sum(stream => stream.parcels)
}

// A looping parcel would be handled forever, so these count just its first time round.
pub fn handlings(flow: Flow) -> Int {
  claim result == census.handlings(flow.scheme) by { adding_up.handlings_agree(flow) }

  flow.streams.sum(stream => stream.parcels * stream.route.stops.size)
}

pub fn load_at(flow: Flow, id: TableId) -> Int {
  claim result == census.load_at(flow.scheme, id) by { adding_up.table_loads_agree(flow, id) }

  parcels_where(flow, it => it.route.visits(id))
}

pub fn excess_at(flow: Flow, id: TableId) -> Int {
  claim result == census.excess_at(flow.scheme, id)

  max(load_at(flow, id) - flow.scheme.tables[id].capacity, 0)
}

// The parcels over capacity, at all the tables.
pub fn excess(flow: Flow) -> Int {
  claim result == census.excess(flow.scheme)

  flow.scheme.tables.keys().sum(id => excess_at(flow, id))
}

pub fn is_in_use(flow: Flow, id: TableId) -> Bool {
  claim result == census.is_in_use(flow.scheme, id) by { adding_up.uses_agree(flow, id) }

  flow.streams.any(it => it.route.visits(id))
}

pub fn load_in_bin(flow: Flow, id: TableId, bin: Int) -> Int {
  claim result == census.load_in_bin(flow.scheme, id, bin) by {
    adding_up.bin_loads_agree(flow, id, bin)
  }

  parcels_where(flow, it => it.route.stops.has(Stop { table: id, bin }))
}

// This includes the parcels that shouldn't be on it.
pub fn load_on(flow: Flow, id: TruckId) -> Int {
  claim result == census.load_on(flow.scheme, id) by { adding_up.truck_loads_agree(flow, id) }

  parcels_where(flow, it => it.route.truck() == id)
}

pub fn gets_codes(flow: Flow, id: TruckId) -> Bool {
  claim result == census.gets_codes(flow.scheme, id) by { adding_up.boardings_agree(flow, id) }

  flow.streams.any(it => it.route.truck() == id)
}

// How many parcels are handled once, twice and so on, leaving out those that loop.
pub fn parcels_by_handlings(flow: Flow) -> List<(Int, Int)> {
  claim every row in result { row.1 == census.parcels_handled(flow.scheme, row.0) } by {
    adding_up.times_handled_agree(flow, row.0)
  }

  claim every times: Int {
    census.parcels_handled(flow.scheme, times) == 0 or result.any(row => row.0 == times)
  } by {
    adding_up.times_handled_agree(flow, times)
  }

  claim every i in 1..result.size { result[i - 1].0 < result[i].0 }

  var parcels = Map<Int, Int>()
  for done, stream in flow.streams {
    invariant every times: Int {
      (parcels.get(times) else 0)
        == parcels_of_streams(flow.streams[..done], it => is_handled(it, times))
    }

    if stream.parcels == 0 or stream.route.outcome is :looping(_) { continue }
    parcels.get_or_insert(stream.route.stops.size, 0) += stream.parcels
  }

  parcels.into_list().sorted()
}

// It's rounded up, so that a table with one parcel too many doesn't show as 100%.
pub fn percent_of_capacity(load: Int, capacity: Int) -> Int? {
  claim (result is none) == (capacity <= 0)
  claim if result is some(percent) { (percent - 1) * capacity < load * 100 <= percent * capacity }
  claim if result is some(percent) { (percent > 100) == (load > capacity) }

  if capacity > 0 { (load * 100).ceil_div(capacity) } else { none }
}

fn parcels_where(flow: Flow, counts: fn(Stream) -> Bool) -> Int {
  flow.streams.sum(stream => if counts(stream) { stream.parcels } else { 0 })
}
