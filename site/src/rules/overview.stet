// The whole run of codes from 00000 to 99999, as it's shown along the top of the page.
import ./codes { Range, code_count }
import ./flow { Flow, Stream }
import ./volumes { Volume }

// A flow is cut at every label's edge, even where both sides go the same way. This joins those up.
pub fn runs(flow: Flow) -> List<Stream> {
  var joined = List<Stream>()
  for stream in flow.streams {
    if edit joined.last() is some(run) and run.route == stream.route {
      run.range.last = stream.range.last
      run.parcels += stream.parcels
    } else {
      joined.push(stream)
    }
  }

  joined
}

pub const bar_count = 100
const codes_a_bar = code_count / bar_count

// The parcels that are expected in each of a row of equal ranges.
pub fn volume_bars(expected: [Volume]) -> List<Int> {
  List.filled_by(bar_count, bar => {
    volumes.parcels_in(expected, Range {
      first: bar * codes_a_bar,
      last: (bar + 1) * codes_a_bar - 1,
    })
  })
}
