import ../support/generated { Ends, Sketch }
import ../support/slow_model { walk_slowly }

test "pushing ranges agrees with walking each code" (sketch: Sketch) {
  flow = Flow(sketch.scheme())
  for code in sketch.spread.probes() {
    expect flow.stream_of(code).route == walk_slowly(flow.scheme, code)
  }
}

test "the streams run in order from the first code to the last" (sketch: Sketch) {
  var next = 0
  for stream in Flow(sketch.scheme()).streams {
    expect stream.range.first == next
    next = stream.range.last + 1
  }

  expect next == 100_000
}

test "an empty scheme leaves everything at the intake" {
  route = Route { stops: [Stop { table: TableId(1), bin: none }], outcome: :unassigned }
  expect Flow(Scheme()).streams
    == [Stream { range: Range { first: 0, last: 99_999 }, route, parcels: 0 }]
}

test "a bin that's wired to its own table loops" {
  var scheme = Scheme()
  scheme.set_label(scheme.intake, 2, [Range { first: 99_999, last: 99_999 }])
  scheme.set_wire(scheme.intake, 2, :table(scheme.intake))
  flow = Flow(scheme)
  expect flow.stream_of(99_999).route.outcome == :looping(scheme.intake)
  expect flow.stream_of(99_998).route.outcome == :unassigned
}

test "a range's streams are just those that have any of its codes" (sketch: Sketch, ends: Ends) {
  (flow, range) = (Flow(sketch.scheme()), sketch.spread.range_of(ends))
  expect flow.streams_in(range)
    == flow.streams.filter(it => it.range.first <= range.last and range.first <= it.range.last)
}
