import ../support/generated { Sketch }
import ../support/slow_model { walk_slowly }
import ./examples
import ./notation

test "codes that go the same way are one run, even across another label's edge" {
  var scheme = examples.december()
  scheme.set_label(
    scheme.intake,
    0,
    notation.read_ranges("000-199") + notation.read_ranges("200-399"),
  )
  flow = Flow(scheme)
  expect flow.streams.size == 13 and runs(flow).size == 12
  washington = runs(flow)[4]
  expect notation.range_text(washington.range) == "150–269" and washington.parcels == 1200
}

test "the runs and the bars have every code and parcel" (sketch: Sketch) {
  scheme = sketch.scheme()
  expected = scheme.volumes.sum(volume => volume.parcels)
  expect runs(Flow(scheme)).sum(run => run.range.code_count()) == 100_000
  expect runs(Flow(scheme)).sum(run => run.parcels) == expected
  expect volume_bars(Flow(scheme)).sum() == expected
}

test "each code is on one row, with the route that it takes by itself" (sketch: Sketch) {
  scheme = sketch.scheme()
  rows = runs(Flow(scheme))
  for code in sketch.spread.probes() {
    routes = rows.filter(run => run.range.first <= code <= run.range.last).map(run => run.route)
    expect routes == [walk_slowly(scheme, code)]
  }
}
