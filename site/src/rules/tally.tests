import ../support/generated { Sketch }
import ../support/slow_model { walk_slowly }
import ./examples
import ./volumes

test "December's totals are those that were worked out by hand" {
  flow = Flow(examples.december())
  expect by_verdict(flow).map(it => it.codes) == [98_100, 1000, 400, 500]
  expect by_verdict(flow).map(it => it.parcels) == [23_340, 310, 200, 150]
  expect flow.scheme.tables.keys().map(id => load_at(flow, id))
    == [24_000, 11_800, 5900, 6300, 8000]
  expect handlings(flow) == 56_000
  expect parcels_by_handlings(flow) == [(2, 16_000), (3, 7800)]
}

test "each code and its parcels are in the total of its own outcome" (sketch: Sketch) {
  scheme = sketch.scheme()
  var expected = [Amount {}; 4]
  for part in sketch.spread.parts() {
    edit amount = expected[
      match walk_slowly(scheme, part.first).outcome {
        :delivered(_) => 0
        :misdirected(_) => 1
        :looping(_) => 2
        :unassigned => 3
      }
    ]

    amount.codes += part.last - part.first + 1
    amount.parcels += volumes.parcels_in(scheme.volumes, part)
  }

  expect by_verdict(Flow(scheme)) == expected
}

test "each table's and truck's load is that of the codes that reach it" (sketch: Sketch) {
  flow = Flow(sketch.scheme())
  walks = sketch.spread.parts().map(part => {
    (walk_slowly(flow.scheme, part.first), volumes.parcels_in(flow.scheme.volumes, part))
  })

  for id, table in flow.scheme.tables {
    expect load_at(flow, id)
      == walks.filter(it => it.0.stops.any(stop => stop.table == id)).sum(it => it.1)
    for bin in 0..table.bins.size {
      expect load_in_bin(flow, id, bin)
        == walks.filter(it => it.0.stops.has(Stop { table: id, bin })).sum(it => it.1)
    }
  }

  for id, _ in flow.scheme.trucks {
    aboard = walks.filter(it => it.0.outcome == :delivered(id) or it.0.outcome == :misdirected(id))
    expect load_on(flow, id) == aboard.sum(it => it.1)
  }

  expect handlings(flow) == flow.scheme.tables.keys().sum(id => load_at(flow, id))
}

test "the parcels are grouped by how often each is handled, apart from those that loop" (
  sketch: Sketch,
) {
  scheme = sketch.scheme()
  var expected = List<(Int, Int)>()
  for times in 1..=5 {
    parts = sketch.spread.parts().filter(part => {
      route = walk_slowly(scheme, part.first)
      route.stops.size == times and route.outcome is not :looping(_)
    })

    parcels = parts.sum(part => volumes.parcels_in(scheme.volumes, part))
    if parcels > 0 { expected.push((times, parcels)) }
  }

  expect parcels_by_handlings(Flow(scheme)) == expected
}

expect percent_of_capacity(10_001, 10_000) == 101
expect percent_of_capacity(5, 0) is none
