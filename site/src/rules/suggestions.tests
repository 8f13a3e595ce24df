import ./examples
import ./notation
import ./samples { Sketch, walk_slowly }
import ./scheme { Place, Truck }
import ./volumes { Volume }

fn offers(scheme: Scheme) -> List<Text> {
  suggest(Flow(scheme)).map(it => {
    Shortcut { table, mail, .. } = it.shortcut
    "{notation.ranges_text(mail.ranges)} at {scheme.tables[table].name}: {it.handlings_saved}"
  })
}

fn steps(suggestion: Suggestion) -> List<Text> {
  suggestion.relabelings().map(it => {
    wire = it.becomes.wire.map(place => suggestion.after.name_of(place)) else "nothing"
    "{suggestion.after.tables[it.table].name} {it.bin + 1}: {notation.ranges_text(it.becomes.label)} to {wire}"
  })
}

test "the spare bin is offered to the ranges that save most" {
  expect offers(examples.december()) == [
    "070–149 at Intake: 12000",
    "899–994 at Intake: 4950",
    "400–699 at Intake: 3900",
    "000–005, 010–069 at Intake: 3600",
    "270–399 at Intake: 2600",
  ]
  expect steps(suggest(Flow(examples.december()))[0]) == [
    "Intake 1: 000–069, 150–399 to East",
    "Intake 4: 070–149 to New York",
    "East 1: 000–069 to Northeast",
    "Northeast 2:  to nothing",
  ]
}

test "at a full table, a quiet truck gives up its bin to a busier one" {
  scheme = suggest(Flow(examples.december()))[0].after
  expect offers(scheme) == ["000–005, 010–069 at East: 600"]
  swap = suggest(Flow(scheme))[0]
  expect steps(swap) == [
    "East 1: 006–009, 150–269 to Northeast",
    "East 2: 000–005, 010–069 to Boston",
    "Northeast 1: 150–269 to Washington",
  ]
  expect offers(swap.after).is_empty()
}

test "nothing is suggested when no mail is expected" {
  var scheme = examples.december()
  scheme.volumes = []
  expect offers(scheme).is_empty()
}

test "a suggestion leaves a scheme alone that has changed since" {
  var scheme = examples.december()
  suggestion = suggest(Flow(scheme))[0]
  scheme.rename(:table(scheme.intake), "Dock")
  renamed = scheme
  expect not suggestion.apply_to(edit scheme)
  expect scheme == renamed
}

// A sketch seldom delivers much by itself. So this gives each table a last bin that passes on
// whatever is left, and has two of the trucks serve every code.
fn busy_scheme(sketch: Sketch, spare_at: [samples.OneOfFive]) -> Scheme {
  everything = sketch.spread.whole()
  var scheme = sketch.scheme()
  for number in 1..=5 {
    (id, bin) = (TableId(number), scheme.tables[TableId(number)].bins.size)
    scheme.add_bin(id)
    scheme.set_label(id, bin, [everything])
    scheme.set_wire(
      id,
      bin,
      if number < 5 {
        Place.table(TableId(number + 1))
      } else {
        Place.truck(scheme.trucks.key_at(0))
      },
    )
  }

  for number in spare_at { scheme.add_bin(TableId(number)) }
  for id in scheme.trucks.keys()[..2] { scheme.set_served(id, [everything]) }
  scheme.volumes.push(Volume { note: "", range: everything, parcels: 120 })
  scheme
}

// Each pair of bins that both have the code, as a table, an upper bin and a lower one.
fn pairs_sharing(scheme: Scheme, code: Int) -> List<(TableId, Int, Int)> {
  var pairs = List<(TableId, Int, Int)>()
  for id, table in scheme.tables {
    has_code = table.bins.map(bin => bin.label.any(range => range.first <= code <= range.last))
    for lower in 0..has_code.size {
      for upper in 0..lower {
        if has_code[upper] and has_code[lower] { pairs.push((id, upper, lower)) }
      }
    }
  }

  pairs
}

test "no suggestion changes an outcome, adds a bin or adds an overlap" (
  sketch: Sketch,
  spare_at: List<samples.OneOfFive>,
) {
  scheme = busy_scheme(sketch, spare_at)
  for suggestion in suggest(Flow(scheme)) {
    for code in sketch.spread.probes() {
      expect walk_slowly(suggestion.after, code).outcome == walk_slowly(scheme, code).outcome
      shared_before = pairs_sharing(scheme, code)
      expect pairs_sharing(suggestion.after, code).all(pair => shared_before.has(pair))
    }

    for id, table in scheme.tables {
      expect suggestion.after.tables[id].bins.size == table.bins.size
    }

    expect suggestion.loads.sum(it => it.before - it.after) == suggestion.handlings_saved
  }
}

// A mistake in drafting is safe, since the check refuses it, but it would quietly lose suggestions.
test "no draft is lost to the check" (sketch: Sketch, spare_at: List<samples.OneOfFive>) {
  flow = Flow(busy_scheme(sketch, spare_at))
  for draft in shortcuts.drafts(flow) { expect safety.check_change(flow, Flow(draft.scheme)) }
}

test "with a spare bin at the intake, each truck is offered all that it could save" (
  sketch: Sketch,
) {
  scheme = busy_scheme(sketch, [1])
  flow = Flow(scheme)
  found = suggest(flow)
  for id, _ in scheme.trucks {
    delivered = flow.streams.filter(it => it.route.outcome == :delivered(id))
    offered = found.filter(it => it.shortcut.mail.truck == id).sum(it => it.handlings_saved)
    expect offered == delivered.sum(it => it.parcels * (it.route.stops.size - 1))
  }
}
