// Lemmas which show that adding up a flow's streams gives the figures that census.stet defines.
import ./census
import ./codes { code_count }
import ./fate { boards, goes_into, has_verdict, is_handled_at, times_handled }
import ./flow { Flow, Stream, code_after }
import ./route { Stop }
import ./scheme { Scheme, TableId, TruckId }
import ./verdicts { Verdict, verdict_of }
import ./volumes { parcels_for }

pub spec fn codes_of_streams(streams: [Stream], picks: fn(Stream) -> Bool) -> Int {
  streams.sum(stream => if picks(stream) { stream.range.code_count() } else { 0 })
}

pub spec fn parcels_of_streams(streams: [Stream], picks: fn(Stream) -> Bool) -> Int {
  streams.sum(stream => if picks(stream) { stream.parcels } else { 0 })
}

pub spec fn ends_with(stream: Stream, verdict: Verdict) -> Bool {
  verdict_of(stream.route.outcome) == verdict
}

pub proof fn verdicts_agree(flow: Flow, verdict: Verdict) {
  claim census.codes_with(flow.scheme, verdict)
    == codes_of_streams(flow.streams, it => ends_with(it, verdict))
  claim census.parcels_with(flow.scheme, verdict)
    == parcels_of_streams(flow.streams, it => ends_with(it, verdict))

  prove every stream in flow.streams {
    every code in stream.range.first..=stream.range.last {
      has_verdict(flow.scheme, code, verdict) == ends_with(stream, verdict)
    }
  } by {
    fate.has_only_the_verdict_of_its_route(flow.scheme, code, stream.route)
  }

  picks_agree(flow, it => ends_with(it, verdict), code => has_verdict(flow.scheme, code, verdict))
}

pub proof fn table_loads_agree(flow: Flow, id: TableId) {
  claim census.load_at(flow.scheme, id)
    == parcels_of_streams(flow.streams, it => it.route.visits(id))

  prove every stream in flow.streams {
    every code in stream.range.first..=stream.range.last {
      is_handled_at(flow.scheme, code, id) == stream.route.visits(id)
    }
  } by {
    fate.is_handled_only_at_its_stops(flow.scheme, code, stream.route)
  }

  picks_agree(flow, it => it.route.visits(id), code => is_handled_at(flow.scheme, code, id))
}

pub proof fn uses_agree(flow: Flow, id: TableId) {
  claim census.is_in_use(flow.scheme, id) == flow.streams.any(it => it.route.visits(id))

  prove every stream in flow.streams {
    every code in stream.range.first..=stream.range.last {
      is_handled_at(flow.scheme, code, id) == stream.route.visits(id)
    }
  } by {
    fate.is_handled_only_at_its_stops(flow.scheme, code, stream.route)
  }

  prove every stream in flow.streams {
    is_handled_at(flow.scheme, stream.range.first, id) == stream.route.visits(id)
  }
}

pub proof fn boardings_agree(flow: Flow, id: TruckId) {
  claim census.gets_codes(flow.scheme, id) == flow.streams.any(it => it.route.truck() == id)

  prove every stream in flow.streams {
    every code in stream.range.first..=stream.range.last {
      boards(flow.scheme, code, id) == (stream.route.truck() == id)
    }
  } by {
    fate.boards_only_the_truck_of_its_route(flow.scheme, code, stream.route)
  }

  prove every stream in flow.streams {
    boards(flow.scheme, stream.range.first, id) == (stream.route.truck() == id)
  }
}

pub proof fn bin_loads_agree(flow: Flow, id: TableId, bin: Int) {
  claim census.load_in_bin(flow.scheme, id, bin)
    == parcels_of_streams(flow.streams, it => it.route.stops.has(Stop { table: id, bin }))

  prove every stream in flow.streams {
    every code in stream.range.first..=stream.range.last {
      goes_into(flow.scheme, code, id, bin) == stream.route.stops.has(Stop { table: id, bin })
    }
  } by {
    fate.is_handled_only_at_its_stops(flow.scheme, code, stream.route)
  }

  picks_agree(
    flow,
    it => it.route.stops.has(Stop { table: id, bin }),
    code => goes_into(flow.scheme, code, id, bin),
  )
}

pub proof fn truck_loads_agree(flow: Flow, id: TruckId) {
  claim census.load_on(flow.scheme, id)
    == parcels_of_streams(flow.streams, it => it.route.truck() == id)

  prove every stream in flow.streams {
    every code in stream.range.first..=stream.range.last {
      boards(flow.scheme, code, id) == (stream.route.truck() == id)
    }
  } by {
    fate.boards_only_the_truck_of_its_route(flow.scheme, code, stream.route)
  }

  picks_agree(flow, it => it.route.truck() == id, code => boards(flow.scheme, code, id))
}

pub proof fn handlings_agree(flow: Flow) {
  claim census.handlings(flow.scheme) == flow.streams.sum(it => it.parcels * it.route.stops.size)

  prove every stream in flow.streams {
    stream.parcels * stream.route.stops.size
      == range_list(stream.range.first, stream.range.last + 1)
        .sum(code => times_handled(flow.scheme, code) * parcels_for(flow.scheme.volumes, code))
  } by {
    stream_handlings_agree(flow.scheme, stream)
  }

  sums_agree(
    flow,
    flow.streams.size,
    it => it.parcels * it.route.stops.size,
    code => times_handled(flow.scheme, code) * parcels_for(flow.scheme.volumes, code),
  )
}

proof fn stream_handlings_agree(scheme: Scheme, stream: Stream) {
  require flow.is_true(scheme, stream)
    and stream.parcels == volumes.expected_in(scheme.volumes, stream.range)
  claim stream.parcels * stream.route.stops.size
    == range_list(stream.range.first, stream.range.last + 1)
      .sum(code => times_handled(scheme, code) * parcels_for(scheme.volumes, code))

  prove every code in stream.range.first..=stream.range.last {
    times_handled(scheme, code) == stream.route.stops.size
  } by {
    fate.is_handled_once_a_stop(scheme, code, stream.route)
  }

  sum_scaled(
    range_list(stream.range.first, stream.range.last + 1),
    stream.route.stops.size,
    code => parcels_for(scheme.volumes, code),
    code => times_handled(scheme, code) * parcels_for(scheme.volumes, code),
  )
}

pub spec fn is_handled(stream: Stream, times: Int) -> Bool {
  stream.route.stops.size == times and not ends_with(stream, :looping)
}

pub proof fn times_handled_agree(flow: Flow, times: Int) {
  claim census.parcels_handled(flow.scheme, times)
    == parcels_of_streams(flow.streams, it => is_handled(it, times))

  prove every stream in flow.streams {
    every code in stream.range.first..=stream.range.last {
      times_handled(flow.scheme, code) == stream.route.stops.size
        and has_verdict(flow.scheme, code, :looping) == ends_with(stream, :looping)
    }
  } by {
    fate.is_handled_once_a_stop(flow.scheme, code, stream.route)
    fate.has_only_the_verdict_of_its_route(flow.scheme, code, stream.route)
  }

  picks_agree(
    flow,
    it => is_handled(it, times),
    code => times_handled(flow.scheme, code) == times
      and not has_verdict(flow.scheme, code, :looping),
  )
}

proof fn picks_agree(flow: Flow, picks_stream: fn(Stream) -> Bool, picks_code: fn(Int) -> Bool) {
  require every stream in flow.streams {
    every code in stream.range.first..=stream.range.last {
      picks_code(code) == picks_stream(stream)
    }
  }

  claim codes_of_streams(flow.streams, picks_stream) == range_list(0, code_count).count(picks_code)
  claim parcels_of_streams(flow.streams, picks_stream)
    == census.parcels_of_codes(flow.scheme, picks_code)

  sums_agree(
    flow,
    flow.streams.size,
    stream => if picks_stream(stream) { stream.range.code_count() } else { 0 },
    code => if picks_code(code) { 1 } else { 0 },
  )
  sums_agree(
    flow,
    flow.streams.size,
    stream => if picks_stream(stream) { stream.parcels } else { 0 },
    code => if picks_code(code) { parcels_for(flow.scheme.volumes, code) } else { 0 },
  )
}

// By induction, adding up the first `count` streams is the same as adding up their codes.
proof fn sums_agree(flow: Flow, count: Int, of_stream: fn(Stream) -> Int, of_code: fn(Int) -> Int) {
  require 0 <= count <= flow.streams.size
  require every stream in flow.streams {
    of_stream(stream) == range_list(stream.range.first, stream.range.last + 1).sum(of_code)
  }

  claim flow.streams[..count].sum(of_stream)
    == range_list(0, code_after(flow.streams, count)).sum(of_code)

  if count == 0 { return }
  sums_agree(flow, count - 1, of_stream, of_code)
  range_list_join(0, code_after(flow.streams, count - 1), code_after(flow.streams, count))
}
