// The page's figures, as they would come out if all 100,000 codes were counted one by one. None of
// this is ever run. It's what tally.stet, which adds up whole ranges, is proved against.
import ./codes { code_count }
import ./fate { has_verdict }
import ./flow { Flow, Stream, code_after }
import ./scheme { Scheme }
import ./tally { Verdict, verdict_of }
import ./volumes { parcels_for }

pub spec fn codes_with(scheme: Scheme, verdict: Verdict) -> Int {
  range_list(0, code_count).count(code => has_verdict(scheme, code, verdict))
}

pub spec fn parcels_with(scheme: Scheme, verdict: Verdict) -> Int {
  parcels_of_codes(scheme, code => has_verdict(scheme, code, verdict))
}

pub spec fn parcels_of_codes(scheme: Scheme, picks: fn(Int) -> Bool) -> Int {
  range_list(0, code_count)
    .sum(code => if picks(code) { parcels_for(scheme.volumes, code) } else { 0 })
}

// The rest of this file shows that adding up streams gives the same figures.

pub spec fn codes_of_streams(streams: [Stream], picks: fn(Stream) -> Bool) -> Int {
  streams.sum(stream => if picks(stream) { stream.range.code_count() } else { 0 })
}

pub spec fn parcels_of_streams(streams: [Stream], picks: fn(Stream) -> Bool) -> Int {
  streams.sum(stream => if picks(stream) { stream.parcels } else { 0 })
}

pub spec fn ends_with(stream: Stream, verdict: Verdict) -> Bool {
  verdict_of(stream.route.outcome) == verdict
}

pub proof fn verdicts_agree(flow: Flow, verdict: Verdict) {
  claim codes_with(flow.scheme, verdict)
    == codes_of_streams(flow.streams, it => ends_with(it, verdict))
  claim parcels_with(flow.scheme, verdict)
    == parcels_of_streams(flow.streams, it => ends_with(it, verdict))

  prove every stream in flow.streams {
    every code in stream.range.first..=stream.range.last {
      has_verdict(flow.scheme, code, verdict) == ends_with(stream, verdict)
    }
  } by {
    fate.has_only_the_verdict_of_its_route(flow.scheme, code, stream.route)
  }

  picks_agree(flow, it => ends_with(it, verdict), code => has_verdict(flow.scheme, code, verdict))
}

proof fn picks_agree(flow: Flow, picks_stream: fn(Stream) -> Bool, picks_code: fn(Int) -> Bool) {
  require every stream in flow.streams {
    every code in stream.range.first..=stream.range.last {
      picks_code(code) == picks_stream(stream)
    }
  }

  claim codes_of_streams(flow.streams, picks_stream) == range_list(0, code_count).count(picks_code)
  claim parcels_of_streams(flow.streams, picks_stream) == parcels_of_codes(flow.scheme, picks_code)

  sums_agree(
    flow,
    flow.streams.size,
    stream => if picks_stream(stream) { stream.range.code_count() } else { 0 },
    code => if picks_code(code) { 1 } else { 0 },
  )
  sums_agree(
    flow,
    flow.streams.size,
    stream => if picks_stream(stream) { stream.parcels } else { 0 },
    code => if picks_code(code) { parcels_for(flow.scheme.volumes, code) } else { 0 },
  )
}

// By induction, adding up the first `count` streams is the same as adding up their codes.
proof fn sums_agree(flow: Flow, count: Int, of_stream: fn(Stream) -> Int, of_code: fn(Int) -> Int) {
  require 0 <= count <= flow.streams.size
  require every stream in flow.streams {
    of_stream(stream) == range_list(stream.range.first, stream.range.last + 1).sum(of_code)
  }

  claim flow.streams[..count].sum(of_stream)
    == range_list(0, code_after(flow.streams, count)).sum(of_code)

  if count == 0 { return }
  sums_agree(flow, count - 1, of_stream, of_code)
  range_list_join(0, code_after(flow.streams, count - 1), code_after(flow.streams, count))
}
