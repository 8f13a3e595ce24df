// A suggestion's card names the mail that really moves, and its instructions can be followed.
import ../support/generated { Center, OneOfFive, Sketch, Spread, Stray, Way }
import ../support/slow_model { walk_slowly }
import ./codes { covers }
import ./flow { Flow }
import ./notation
import ./scheme { Scheme }
import ./shortcuts { Shortcut }
import ./suggestions { Suggestion, suggest }
import ./volumes
import ./wording

// Walks each part of the codes through both schemes, and compares that with what the card says.
fn expect_a_true_card(suggestion: Suggestion, spread: Spread) {
  Shortcut { table, mail, displaced } = suggestion.shortcut
  var saved = 0, direct_parcels = 0, displaced_parcels = 0
  for part in spread.parts() {
    (was, now) =
      (walk_slowly(suggestion.before, part.first), walk_slowly(suggestion.after, part.first))
    parcels = volumes.parcels_in(suggestion.before.volumes, part)
    saved += parcels * (was.stops.size - now.stops.size)
    if covers(mail.ranges, part.first) {
      direct_parcels += parcels
      expect was.last_stop().table != table and now.last_stop().table == table
      expect now.outcome == :delivered(mail.truck)
    } else if displaced is some(moved) and covers(moved.ranges, part.first) {
      displaced_parcels += parcels
      expect was.last_stop().table == table and was.truck() == moved.truck
      expect now.last_stop().table != table and now.truck() == moved.truck
    } else {
      expect now == was
    }
  }

  expect saved == suggestion.handlings_saved
  expect direct_parcels == mail.parcels and displaced_parcels == (displaced?.parcels else 0)
}

// Does what a line such as "East, bin 1: 000–069 to the Northeast table" says, from its words
// alone.
fn follow_instruction(edit scheme: Scheme, line: Str) {
  (table, some(rest)) = line.cut_text(", bin ") else panic("it names a table")
  (number, some(order)) = rest.cut_text(": ") else panic("it names a bin")
  id = scheme.tables.keys().first_where(it => scheme.tables[it].name == table)
    else panic("it's there")
  bin = (number.to_int() else panic("a bin has a number")) - 1
  (label, place) = order.cut_text(" to the ")
  scheme.set_label(id, bin, if label == "spare" { [] } else { notation.read_ranges(label) })
  scheme.set_wire(
    id,
    bin,
    scheme.places().first_where(it => place == wording.full_name(scheme, it)),
  )
}

fn expect_true_instructions(scheme: Scheme) {
  for suggestion in suggest(Flow(scheme)) {
    var by_hand = scheme
    for step in reverse suggestion.relabelings() {
      follow_instruction(edit by_hand, wording.instruction(suggestion.after, step))
    }

    expect by_hand == suggestion.after
  }
}

test "in a correct scheme, a suggestion moves just the mail that it names" (center: Center) {
  for suggestion in suggest(Flow(center.scheme())) { expect_a_true_card(suggestion, center.spread) }
}

test "in a scheme that's full of mistakes, a suggestion moves just the mail that it names" (
  sketch: Sketch,
  spare_at: List<OneOfFive>,
) {
  for suggestion in suggest(Flow(sketch.busy_scheme(spare_at))) {
    expect_a_true_card(suggestion, sketch.spread)
  }
}

test "beside an overlap, a suggestion moves just the mail that it names" (
  center: Center,
  strays: [Stray; 2],
) {
  for suggestion in suggest(Flow(center.scheme_with(strays))) {
    expect_a_true_card(suggestion, center.spread)
  }
}

// A generated center found this, when the card still said that such mail is sorted further on.
test "mail that gives up its bin can be sorted sooner, if it passes the tables the other way round" {
  ways = [
    Way { tables: [2, 1, 1], truck: 1, parcels: 0 },
    Way { tables: [3, 2, 1], truck: 1, parcels: 1 },
    Way { tables: [1, 2, 3], truck: 2, parcels: 0 },
    Way { tables: [1, 1, 2], truck: 1, parcels: 0 },
    Way { tables: [1, 2, 1], truck: 1, parcels: 0 },
    Way { tables: [3, 2, 1], truck: 2, parcels: 0 },
  ]

  swap = suggest(Flow(Center { spread: :highest, ways, spare_at: none }.scheme()))[0]
  expect_a_true_card(swap, :highest)
  expect wording.path(swap.before, walk_slowly(swap.before, 99_992))
    == "Intake → Table 2 → Table 3 → Truck 2"
  expect wording.path(swap.after, walk_slowly(swap.after, 99_992)) == "Intake → Table 2 → Truck 2"
  expect swap.shortcut.displaced.map(it => wording.displacement(swap.before, it))
    == "The table is full, so Truck 2 (0 parcels) gives up its direct bin and is sorted at another table."
}

test "following the written instructions, even from the bottom up, gives the scheme that was checked" (
  center: Center,
) {
  expect_true_instructions(center.scheme())
}

test "following the written instructions gives the checked scheme among overlaps and unwired bins" (
  sketch: Sketch,
  spare_at: List<OneOfFive>,
) {
  expect_true_instructions(sketch.busy_scheme(spare_at))
}
