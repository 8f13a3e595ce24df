// A suggestion leaves alone each code that isn't delivered, or is in an overlap.
import ../support/generated { Center, Stray }
import ../support/samples
import ../support/slow_model { pairs_sharing, walk_slowly }
import ./examples
import ./flow { Flow }
import ./notation
import ./scheme { Scheme, TableId, TruckId }
import ./suggestion_checks { check_unsettled_codes }
import ./suggestions { headings, offers, suggest }
import ./unsettled

const central = TableId(3)
const west = TableId(4)
const northeast = TableId(5)

fn allows(change: fn(edit Scheme)) -> Bool {
  check_unsettled_codes(Flow(examples.december()), samples.december_after(change))
}

fn allows_label(id: TableId, bin: Size, label: Str) -> Bool {
  allows(it => it.set_label(id, bin, notation.read_ranges(label)))
}

// The Annex is full, and 000–299 would save a handling with a direct bin there. Its second bin has
// 300–599 for the Hub.
fn with_a_full_annex(intake_label: Str, hub_serves: Str) -> Scheme {
  samples.scheme_of(
    [("Busy", "000-299"), ("Hub", hub_serves), ("Rest", "500-999")],
    [
      ("Intake", [(intake_label, "Annex")]),
      ("Annex", [("000-299, 600-999", "Last"), ("300-599", "Hub")]),
      ("Last", [("000-299", "Busy"), ("500-999", "Rest")]),
    ],
    [("000-299", 1000)],
  )
}

expect notation.ranges_text(unsettled.codes_in(Flow(examples.december())))
  == "006–009, 690–699, 889–898, 995–999"

test "delivered codes may leave a bin that an undelivered one stays on" {
  expect allows_label(west, 0, "889-898")
  expect allows(it => it.set_wire(northeast, 0, :truck(TruckId(2))))
}

test "a misdirected, looping or unassigned code can't leave a bin, join one or be rewired" {
  expect not allows_label(west, 0, "80000-89898")
  expect not allows_label(northeast, 2, "")
  expect not allows_label(northeast, 1, "070-149, 99999")
  expect not allows(it => it.set_wire(west, 0, :truck(TruckId(2))))
}

test "a bin isn't taken while some of its codes are lost before they get there" {
  expect offers(with_a_full_annex("000-299, 600-999", "300-599")).is_empty()
  expect offers(with_a_full_annex("00000-59998, 600-999", "300-599")).is_empty()
  expect offers(with_a_full_annex("000-999", "300-599")) == ["000–299 at Annex: 1000"]
}

test "misdirected codes aren't taken off the label that would put them right" {
  expect offers(with_a_full_annex("000-999", "300-499")).is_empty()
}

test "a code in an overlap can't leave a bin, join one or be rewired, at that table or another" {
  expect allows_label(central, 0, "690-699")
  expect not allows_label(central, 0, "40000-69998")
  expect not allows_label(central, 1, "69001-79999")
  expect not allows_label(TableId(1), 1, "400-689, 700-799")
  expect not allows_label(west, 2, "69000")
  expect not allows(it => it.set_wire(central, 1, :truck(TruckId(5))))
}

test "mail that's in an overlap gets no direct bin until that's mended" {
  expect headings(samples.with_a_second_label("400-999")).is_empty()
  expect headings(samples.with_a_second_label("500-999")) == ["Chicago from East: 1000"]
}

test "a parcel that's put in either bin of an overlap goes the way that it did" (
  center: Center,
  strays: [Stray; 2],
) {
  scheme = center.scheme_with(strays)
  for suggestion in suggest(Flow(scheme)) {
    for code in center.spread.probes() {
      for (id, upper, _) in pairs_sharing(scheme, code) {
        var before = copy scheme, after = copy suggestion.after
        expect walk_slowly(after, code) == walk_slowly(before, code)
        before.set_label(id, upper, [])
        after.set_label(id, upper, [])
        expect walk_slowly(after, code) == walk_slowly(before, code)
      }
    }
  }
}
