// Which direct bins are found, and how each is made room for.
import ../support/generated { Center, OneOfFive, Sketch, Stray, Way }
import ../support/samples
import ../support/slow_model { pairs_sharing, walk_slowly }
import ./examples
import ./notation
import ./suggestion_checks
import ./suggestions { offers, steps, suggest }
import ./volumes

// A faulty candidate does no harm, since the checks refuse it, but it would quietly lose
// suggestions.
fn expect_no_lost_candidate(flow: Flow) {
  for candidate in candidates(flow) {
    expect suggestion_checks.check_outcomes(flow, Flow(candidate.scheme))
    expect suggestion_checks.check_unsettled_codes(flow, candidate.scheme)
  }
}

test "with a spare bin at the intake, each truck is offered all that it could save outside overlaps" (
  sketch: Sketch,
) {
  scheme = sketch.busy_scheme([1])
  found = suggest(Flow(scheme))
  for id, _ in scheme.trucks {
    offered = found.filter(it => it.shortcut.mail.truck == id).sum(it => it.handlings_saved)
    expect offered == sketch.spread.parts().sum(part => {
      route = walk_slowly(scheme, part.first)
      can_move = route.outcome == :delivered(id) and pairs_sharing(scheme, part.first).is_empty()
      if can_move {
        volumes.parcels_in(scheme.volumes, part) * (route.stops.size - 1)
      } else {
        0
      }
    })
  }
}

test "a bin that already goes to the truck takes the rest of its mail" {
  var scheme = examples.december()
  scheme.set_label(scheme.intake, 0, notation.read_ranges("000-069, 100-399"))
  scheme.set_label(scheme.intake, 3, notation.read_ranges("070-099"))
  scheme.set_wire(scheme.intake, 3, :truck(TruckId(2)))
  expect offers(scheme)[0] == "100–149 at Intake: 10200"
  best = suggest(Flow(scheme))[0]
  expect best.shortcut.displaced is none and steps(best).has("Intake 4: 070–149 to New York")
}

test "a truck's bin that gets no mail is as good as a spare one" {
  var scheme = examples.december()
  scheme.set_wire(scheme.intake, 3, :truck(TruckId(6)))
  expect offers(scheme)[0] == "070–149 at Intake: 12000"
  expect suggest(Flow(scheme))[0].shortcut.displaced is none
}

test "at a full table, a quiet truck gives up its bin to a busier one" {
  scheme = suggest(Flow(examples.december()))[0].after
  expect offers(scheme) == ["000–005, 010–069 at East: 600"]
  swap = suggest(Flow(scheme))[0]
  expect steps(swap) == [
    "East 1: 006–009, 150–269 to Northeast",
    "East 2: 000–005, 010–069 to Boston",
    "Northeast 1: 150–269 to Washington",
  ]
  expect offers(swap.after).is_empty()
}

test "mail that gives up its bin is passed along until a table has room for it" {
  var ways = [Way { tables: [2, 3, 3], truck: 3, parcels: 0 }; 6]
  ways[0] = Way { tables: [2, 3, 3], truck: 1, parcels: 1000 }
  ways[1] = Way { tables: [1, 1, 1], truck: 2, parcels: 10 }
  scheme = Center { spread: :lowest, ways, spare_at: none }.scheme()
  expect offers(scheme) == ["00000–00001 at Intake: 1980"]
  expect steps(suggest(Flow(scheme))[0]) == [
    "Intake 1: 00002–00011 to Table 2",
    "Intake 2: 00000–00001 to Truck 1",
    "Table 2 1: 00002–00011 to Table 3",
    "Table 3 1: 00002–00003 to Truck 2",
  ]
}

test "mail that gives up its bin follows the busiest stream, which a label's edge can cut in two" {
  var scheme = samples.scheme_of(
    [("Busy", "000-299"), ("Quiet", "500"), ("Rest", "900-901")],
    [
      ("Intake", [("000-199, 900", "North"), ("200-299, 901", "South"), ("500", "Quiet")]),
      ("North", [("000-199", "Busy"), ("900", "Rest")]),
      ("South", [("200-299", "Busy"), ("901", "Rest")]),
    ],
    [("000-199", 1000), ("200-299", 600), ("500", 10)],
  )
  expect steps(suggest(Flow(scheme))[0]).has("North 1: 500 to Quiet")
  scheme.set_label(TableId(2), 0, [notation.read_range("000-099"), notation.read_range("100-199")])
  expect steps(suggest(Flow(scheme))[0]).has("South 1: 500 to Quiet")
}

test "no candidate for a scheme that's full of mistakes is lost to the checks" (
  sketch: Sketch,
  spare_at: List<OneOfFive>,
) {
  expect_no_lost_candidate(Flow(sketch.busy_scheme(spare_at)))
}

test "no candidate for a correct scheme is lost to the checks" (center: Center) {
  expect_no_lost_candidate(Flow(center.scheme()))
}

test "no candidate beside an overlap is lost to the checks" (center: Center, strays: [Stray; 2]) {
  expect_no_lost_candidate(Flow(center.scheme_with(strays)))
}
