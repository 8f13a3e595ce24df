// The whole run of codes from 00000 to 99999, as it's shown along the top of the page.
import ./codes { Range, code_count }
import ./flow { Flow, Stream, code_after, is_true, runs_up_to }
import ./verdicts { Verdict, verdict_of }
import ./volumes { expected_in }

// A flow is cut at every label's edge, even where both sides go the same way. This joins those up.
pub fn runs(flow: Flow) -> List<Stream> {
  // Every code is on exactly one row, and the rows are in order.
  claim every code in 0..code_count { result.count(run => run.range.has(code)) == 1 }
  claim runs_up_to(result, code_count)

  // A row's route and outcome are true of each of its codes, and its parcels are theirs.
  claim every run in result { is_true(flow.scheme, run) }
  claim every run in result { run.parcels == expected_in(flow.scheme.volumes, run.range) }

  // No two rows are left that could have been one.
  claim every i in 1..result.size { result[i - 1].route != result[i].route }

  var joined = List<Stream>()
  for done, stream in flow.streams {
    invariant runs_up_to(joined, code_after(flow.streams, done))
    invariant every code in 0..code_count {
      joined.count(run => run.range.has(code))
        == if code < code_after(flow.streams, done) { 1 } else { 0 }
    }

    if edit joined.last() is some(run) and run.route == stream.route {
      proof range_list_join(run.range.first, stream.range.first, stream.range.last + 1)
      run.range.last = stream.range.last
      run.parcels += stream.parcels
    } else {
      joined.push(stream)
    }
  }

  joined
}

const most_runs_drawn = 1000

// A hundred codes take about one pixel of the ribbon.
const codes_a_pixel = 100

// Tens of thousands of runs would take many seconds to draw, and nearly all would be covered. So
// where there are many, this keeps just the top one of each color that starts in each pixel.
pub fn runs_to_draw(all: [Stream]) -> List<Stream> {
  claim every drawn in result { all.has(drawn) }
  claim every run in all {
    result.any(drawn => pixel_and_color(drawn) == pixel_and_color(run))
  }

  claim if all.size <= most_runs_drawn { result == all }

  if all.size <= most_runs_drawn { return all }
  var on_top = Map<(Int, Verdict), Stream>()
  for done, run in all {
    invariant every key, top in on_top { all.has(top) and pixel_and_color(top) == key }
    invariant every earlier in all[..done] { on_top.has(pixel_and_color(earlier)) }

    on_top[pixel_and_color(run)] = run
  }

  on_top.values().sorted_by(run => run.range.first)
}

fn pixel_and_color(run: Stream) -> (Int, Verdict) {
  (run.range.first / codes_a_pixel, verdict_of(run.route.outcome))
}

pub const bar_count = 100
const codes_a_bar = code_count / bar_count

// The parcels that are expected in each of a row of equal ranges.
pub fn volume_bars(flow: Flow) -> List<Int> {
  claim result.size == bar_count
  claim every bar, parcels in result {
    parcels == expected_in(flow.scheme.volumes, Range {
      first: bar * codes_a_bar,
      last: bar * codes_a_bar + codes_a_bar - 1,
    })
  }

  List.filled_by(bar_count, bar => {
    flow.expected.parcels_in(Range { first: bar * codes_a_bar, last: (bar + 1) * codes_a_bar - 1 })
  })
}
