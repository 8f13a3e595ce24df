// Pushes every postal code through a scheme, a whole range at a time.
import ./codes { Code, Range, are_apart, code_count, last_code }
import ./route { Outcome, Route, Stop, bin_for, is_route_of, passes, place_after }
import ./scheme { Place, Scheme, Table, TableId }
import ./scheme_index { RangeIndex, SchemeIndex, are_the_labels }
import ./volume_index { VolumeIndex }
import ./volumes { expected_in, parcels_for }

// Neighboring codes that take the same route.
pub data Stream { range: Range, route: Route, parcels: Int }

pub type Flow {
  pub readonly scheme: Scheme,
  pub readonly expected: VolumeIndex,
  pub readonly streams: List<Stream>,
}
  claim @expected.volumes == @scheme.volumes
  // Every code is in exactly one stream.
  claim every code in 0..code_count { @streams.count(stream => stream.range.has(code)) == 1 }
  claim @streams.sum(stream => stream.range.code_count()) == code_count
  claim runs_up_to(@streams, code_count) and are_in_order(@streams)
  // A stream's route and outcome are true of each of its codes.
  claim every stream in @streams { is_true(@scheme, stream) }
  // Every expected parcel is counted once, in the stream that has its code.
  claim every stream in @streams { stream.parcels == expected_in(@scheme.volumes, stream.range) }
  claim @streams.sum(stream => stream.parcels) == @scheme.volumes.sum(volume => volume.parcels)

pub spec fn is_true(scheme: Scheme, stream: Stream) -> Bool {
  every code in stream.range.first..=stream.range.last { is_route_of(scheme, code, stream.route) }
}

// Whether the streams follow on from one another, from the first code to just below `end`.
pub spec fn runs_up_to(streams: [Stream], end: Int) -> Bool {
  code_after(streams, streams.size) == end
    and every i, stream in streams { stream.range.first == code_after(streams, i) }
}

spec fn are_in_order(streams: [Stream]) -> Bool {
  every later in 0..streams.size {
    every earlier in 0..later { streams[earlier].range.last < streams[later].range.first }
  }
}

pub spec fn code_after(streams: [Stream], count: Int) -> Int {
  if 0 < count <= streams.size { streams[count - 1].range.last + 1 } else { 0 }
}

pub fn Flow.new(take scheme: Scheme) -> Flow {
  claim identical(result.scheme, scheme)
  claim terminates

  (index, expected) = (SchemeIndex(scheme), VolumeIndex(scheme.volumes))
  var streams = List<Stream>(), first = 0
  while first < code_count {
    // The streams so far have just the codes below `first`.
    invariant 0 <= first <= code_count and runs_up_to(streams, first)
    invariant every code in 0..code_count {
      streams.count(stream => stream.range.has(code)) == if code < first { 1 } else { 0 }
    }

    invariant streams.sum(stream => stream.range.code_count()) == first
    invariant streams.sum(stream => stream.parcels)
      == range_list(0, first).sum(code => parcels_for(scheme.volumes, code))

    stream = stream_from(scheme, index, expected, first)
    first = stream.range.last + 1
    streams.push(stream)
  }

  proof volumes.no_parcel_is_lost(scheme.volumes)
  Flow { scheme, expected, streams }
}

// Follows all the codes from `first` up. Wherever some of them would part from `first`, they're
// left behind for a later stream.
fn stream_from(scheme: Scheme, index: SchemeIndex, expected: VolumeIndex, first: Code) -> Stream {
  proved require index.is_of(scheme) and expected.volumes == scheme.volumes
  claim result.range.first == first and is_true(scheme, result)
  claim result.parcels == expected_in(scheme.volumes, result.range)

  (stops, last_alike, end) = walk(scheme, index, first)
  var last = last_alike
  outcome: Outcome = match end {
    some(:truck(id)) => {
      serves = index.served[id]
      last = min(last, serves.steady_until(first))
      if serves.has(first) { :delivered(id) } else { :misdirected(id) }
    }
    some(:table(id)) => :looping(id)
    none => :unassigned
  }

  range = Range { first, last }
  Stream { range, route: Route { stops, outcome }, parcels: expected.parcels_in(range) }
}

// Returns the stops that `first` makes, the last code that makes the same ones, and where they
// lead.
fn walk(scheme: Scheme, index: SchemeIndex, first: Code) -> (List<Stop>, Code, Place?) {
  proved require index.is_of(scheme)
  claim result.1 >= first
  claim every code in first..=result.1 {
    passes(scheme, code, result.0) and place_after(scheme, code, result.0.size) == result.2
  }

  claim if result.2 is some(place) { scheme.has(place) }
  claim if result.2 is some(:table(id)) { result.0.any(stop => stop.table == id) }

  var stops = List<Stop>(), last: Code = last_code, place: Place? = :table(scheme.intake)
  var unvisited = Set.of(scheme.tables.keys())
  while place is some(:table(id)) and unvisited.has(id) {
    decreases unvisited.size
    invariant if place is some(known) { scheme.has(known) }
    invariant every other: TableId {
      unvisited.has(other)
        == (scheme.tables.has(other) and not stops.any(stop => stop.table == other))
    }

    invariant every code in first..=last {
      passes(scheme, code, stops) and place_after(scheme, code, stops.size) == place
    }

    table = scheme.tables[id]
    (bin, last_alike) = choose_bin(table, index.labels[id], first)
    last = min(last, last_alike)
    stops.push(Stop { table: id, bin })
    _ = unvisited.swap_remove(id)
    place = if bin is some(chosen) { table.bins[chosen].wire } else { none }
  }

  (stops, last, place)
}

// Returns the bin for `first`, and how far the codes after it are sure to get the same one.
fn choose_bin(table: Table, labels: [RangeIndex], first: Code) -> (Int?, Code) {
  proved require are_the_labels(labels, table)
  claim result.1 >= first
  claim every code in first..=result.1 { bin_for(table, code) == result.0 }

  var last: Code = last_code
  for bin, label in labels {
    // No bin so far has any code that's still with `first`.
    invariant every code in first..=last {
      every earlier in 0..bin { not codes.covers(table.bins[earlier].label, code) }
    }

    last = min(last, label.steady_until(first))
    if label.has(first) { return (bin, last) }
  }

  (none, last)
}

pub fn Flow.stream_of(self, code: Code) -> Stream {
  claim is_route_of(@scheme, code, result.route)

  @streams.first_where(stream => stream.range.has(code)) else panic("every code is in a stream")
}

// The streams that have any of the range's codes.
pub fn Flow.streams_in(self, range: Range) -> [Stream] {
  claim every stream in result { @streams.has(stream) and not are_apart(stream.range, range) }
  claim every stream in @streams { are_apart(stream.range, range) or result.has(stream) }

  from = @streams.partition_point(stream => stream.range.last < range.first)
  to = @streams.partition_point(stream => stream.range.first <= range.last)
  @streams[from..to]
}

pub proof fn Flow.has_a_stream(self, code: Int) {
  require 0 <= code < code_count
  claim @streams.any(stream => stream.range.has(code))

  prove @streams.count(stream => stream.range.has(code)) == 1
}
