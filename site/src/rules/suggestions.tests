import ../support/describing { bin_text }
import ../support/generated { Center, OneOfFive, Sketch, Spread, Stray, Way }
import ../support/samples
import ../support/slow_model { load_slowly, pairs_sharing, walk_slowly }
import ./codes { covers }
import ./examples
import ./notation
import ./scheme { Place, Truck }
import ./volumes { Volume }
import ./wording

fn offers(scheme: Scheme) -> List<Text> {
  suggest(Flow(scheme)).map(it => {
    Shortcut { table, mail, .. } = it.shortcut
    "{notation.ranges_text(mail.ranges)} at {scheme.tables[table].name}: {it.handlings_saved}"
  })
}

fn steps(suggestion: Suggestion) -> List<Text> {
  scheme = suggestion.after
  suggestion.relabelings()
    .map(it => "{scheme.tables[it.table].name} {it.bin + 1}: {bin_text(scheme, it.becomes)}")
}

test "the spare bin is offered to the ranges that save most" {
  expect offers(examples.december()) == [
    "070–149 at Intake: 12000",
    "899–994 at Intake: 4950",
    "400–689 at Intake: 3800",
    "000–005, 010–069 at Intake: 3600",
    "270–399 at Intake: 2600",
  ]
  expect steps(suggest(Flow(examples.december()))[0]) == [
    "Intake 1: 000–069, 150–399 to East",
    "Intake 4: 070–149 to New York",
    "East 1: 000–069 to Northeast",
    "Northeast 2: spare",
  ]
}

test "at a full table, a quiet truck gives up its bin to a busier one" {
  scheme = suggest(Flow(examples.december()))[0].after
  expect offers(scheme) == ["000–005, 010–069 at East: 600"]
  swap = suggest(Flow(scheme))[0]
  expect steps(swap) == [
    "East 1: 006–009, 150–269 to Northeast",
    "East 2: 000–005, 010–069 to Boston",
    "Northeast 1: 150–269 to Washington",
  ]
  expect offers(swap.after).is_empty()
}

test "a bin that already goes to the truck takes the rest of its mail" {
  var scheme = examples.december()
  scheme.set_label(scheme.intake, 0, notation.read_ranges("000-069, 100-399"))
  scheme.set_label(scheme.intake, 3, notation.read_ranges("070-099"))
  scheme.set_wire(scheme.intake, 3, :truck(TruckId(2)))
  expect offers(scheme)[0] == "100–149 at Intake: 10200"
  best = suggest(Flow(scheme))[0]
  expect best.shortcut.displaced is none and steps(best).has("Intake 4: 070–149 to New York")
}

test "a truck's bin that gets no mail is as good as a spare one" {
  var scheme = examples.december()
  scheme.set_wire(scheme.intake, 3, :truck(TruckId(6)))
  expect offers(scheme)[0] == "070–149 at Intake: 12000"
  expect suggest(Flow(scheme))[0].shortcut.displaced is none
}

test "mail that gives up its bin is passed along until a table has room for it" {
  var ways = [Way { tables: [2, 3, 3], truck: 3, parcels: 0 }; 6]
  ways[0] = Way { tables: [2, 3, 3], truck: 1, parcels: 1000 }
  ways[1] = Way { tables: [1, 1, 1], truck: 2, parcels: 10 }
  scheme = Center { spread: :lowest, ways, spare_at: none }.scheme()
  expect offers(scheme) == ["00000–00001 at Intake: 1980"]
  expect steps(suggest(Flow(scheme))[0]) == [
    "Intake 1: 00002–00011 to Table 2",
    "Intake 2: 00000–00001 to Truck 1",
    "Table 2 1: 00002–00011 to Table 3",
    "Table 3 1: 00002–00003 to Truck 2",
  ]
}

test "nothing is suggested when no mail is expected" {
  var scheme = examples.december()
  scheme.volumes = []
  expect offers(scheme).is_empty()
}

test "a suggestion leaves a scheme alone that has changed since" {
  var scheme = examples.december()
  suggestion = suggest(Flow(scheme))[0]
  expect scheme.rename(:table(scheme.intake), "Dock")
  renamed = scheme
  expect not suggestion.apply_to(edit scheme)
  expect scheme == renamed
}

test "a suggestion is applied once, and its alternatives then lapse" {
  var scheme = examples.december()
  found = suggest(Flow(scheme))
  expect found[1].apply_to(edit scheme)
  for suggestion in found { expect not suggestion.apply_to(edit scheme) }
  expect scheme == found[1].after
  expect tally.handlings(Flow(scheme)) == 56_000 - 4950
}

test "no suggestion changes an outcome, adds a bin or adds an overlap" (
  sketch: Sketch,
  spare_at: List<OneOfFive>,
) {
  scheme = sketch.busy_scheme(spare_at)
  for suggestion in suggest(Flow(scheme)) {
    for code in sketch.spread.probes() {
      expect walk_slowly(suggestion.after, code).outcome == walk_slowly(scheme, code).outcome
      shared_before = pairs_sharing(scheme, code)
      expect pairs_sharing(suggestion.after, code).all(pair => shared_before.has(pair))
    }

    for id, table in scheme.tables {
      expect suggestion.after.tables[id].bins.size == table.bins.size
    }

    expect suggestion.loads.sum(it => it.before - it.after) == suggestion.handlings_saved
  }
}

// A mistake in drafting is safe, since the check refuses it, but it would quietly lose suggestions.
fn expect_no_lost_draft(flow: Flow) {
  for draft in shortcuts.drafts(flow) {
    expect suggestion_checks.check_outcomes(flow, Flow(draft.scheme))
    expect suggestion_checks.check_unsettled_codes(flow, draft.scheme)
  }
}

test "no draft is lost to the check" (sketch: Sketch, spare_at: List<OneOfFive>) {
  expect_no_lost_draft(Flow(sketch.busy_scheme(spare_at)))
}

test "no draft for a correct scheme is lost to the check" (center: Center) {
  expect_no_lost_draft(Flow(center.scheme()))
}

// Walks each part of the codes through both schemes, and compares that with what the card says.
fn expect_a_true_card(suggestion: Suggestion, spread: Spread) {
  Shortcut { table, mail, displaced } = suggestion.shortcut
  var saved = 0, direct_parcels = 0, displaced_parcels = 0
  for part in spread.parts() {
    (was, now) =
      (walk_slowly(suggestion.before, part.first), walk_slowly(suggestion.after, part.first))
    parcels = volumes.parcels_in(suggestion.before.volumes, part)
    saved += parcels * (was.stops.size - now.stops.size)
    if covers(mail.ranges, part.first) {
      direct_parcels += parcels
      expect was.last_stop().table != table and now.last_stop().table == table
      expect now.outcome == :delivered(mail.truck)
    } else if displaced is some(moved) and covers(moved.ranges, part.first) {
      displaced_parcels += parcels
      expect was.last_stop().table == table and was.truck() == moved.truck
      expect now.last_stop().table != table and now.truck() == moved.truck
    } else {
      expect now == was
    }
  }

  expect saved == suggestion.handlings_saved
  expect direct_parcels == mail.parcels and displaced_parcels == (displaced?.parcels else 0)
}

test "a suggestion moves the mail that it names, and no other" (center: Center) {
  for suggestion in suggest(Flow(center.scheme())) { expect_a_true_card(suggestion, center.spread) }
}

test "that holds too for a scheme that's full of mistakes" (
  sketch: Sketch,
  spare_at: List<OneOfFive>,
) {
  for suggestion in suggest(Flow(sketch.busy_scheme(spare_at))) {
    expect_a_true_card(suggestion, sketch.spread)
  }
}

// A generated center found this, when the card still said that such mail is sorted further on.
test "mail that gives up its bin can be sorted sooner, if it passes the tables the other way round" {
  ways = [
    Way { tables: [2, 1, 1], truck: 1, parcels: 0 },
    Way { tables: [3, 2, 1], truck: 1, parcels: 1 },
    Way { tables: [1, 2, 3], truck: 2, parcels: 0 },
    Way { tables: [1, 1, 2], truck: 1, parcels: 0 },
    Way { tables: [1, 2, 1], truck: 1, parcels: 0 },
    Way { tables: [3, 2, 1], truck: 2, parcels: 0 },
  ]

  swap = suggest(Flow(Center { spread: :highest, ways, spare_at: none }.scheme()))[0]
  expect_a_true_card(swap, :highest)
  expect wording.path(swap.before, walk_slowly(swap.before, 99_992))
    == "Intake → Table 2 → Table 3 → Truck 2"
  expect wording.path(swap.after, walk_slowly(swap.after, 99_992)) == "Intake → Table 2 → Truck 2"
  expect swap.shortcut.displaced.map(it => wording.displacement(swap.before, it))
    == "The table is full, so Truck 2 (0 parcels) gives up its direct bin and is sorted at another table."
}

test "with a spare bin at the intake, each truck is offered all that it could save outside overlaps" (
  sketch: Sketch,
) {
  scheme = sketch.busy_scheme([1])
  found = suggest(Flow(scheme))
  for id, _ in scheme.trucks {
    offered = found.filter(it => it.shortcut.mail.truck == id).sum(it => it.handlings_saved)
    expect offered == sketch.spread.parts().sum(part => {
      route = walk_slowly(scheme, part.first)
      can_move = route.outcome == :delivered(id) and pairs_sharing(scheme, part.first).is_empty()
      if can_move {
        volumes.parcels_in(scheme.volumes, part) * (route.stops.size - 1)
      } else {
        0
      }
    })
  }
}

// Does what a line such as "East, bin 1: 000–069 to the Northeast table" says, from its words
// alone.
fn follow_instruction(edit scheme: Scheme, line: Str) {
  (table, some(rest)) = line.cut_text(", bin ") else panic("it names a table")
  (number, some(order)) = rest.cut_text(": ") else panic("it names a bin")
  id = scheme.tables.keys().first_where(it => scheme.tables[it].name == table)
    else panic("it's there")
  bin = (number.to_int() else panic("a bin has a number")) - 1
  (label, place) = order.cut_text(" to the ")
  scheme.set_label(id, bin, if label == "spare" { [] } else { notation.read_ranges(label) })
  scheme.set_wire(
    id,
    bin,
    scheme.places().first_where(it => place == wording.full_name(scheme, it)),
  )
}

fn expect_true_instructions(scheme: Scheme) {
  for suggestion in suggest(Flow(scheme)) {
    var by_hand = scheme
    for step in reverse suggestion.relabelings() {
      follow_instruction(edit by_hand, wording.instruction(suggestion.after, step))
    }

    expect by_hand == suggestion.after
  }
}

test "following the written instructions, even from the bottom up, gives the scheme that was checked" (
  center: Center,
) {
  expect_true_instructions(center.scheme())
}

test "the instructions hold among overlaps and unwired bins" (
  sketch: Sketch,
  spare_at: List<OneOfFive>,
) {
  expect_true_instructions(sketch.busy_scheme(spare_at))
}

// The Annex is full, and 000–299 would save a handling with a direct bin there. Its second bin has
// 300–599 for the Hub.
fn with_a_full_annex(intake_label: Str, hub_serves: Str) -> Scheme {
  samples.scheme_of(
    [("Busy", "000-299"), ("Hub", hub_serves), ("Rest", "500-999")],
    [
      ("Intake", [(intake_label, "Annex")]),
      ("Annex", [("000-299, 600-999", "Last"), ("300-599", "Hub")]),
      ("Last", [("000-299", "Busy"), ("500-999", "Rest")]),
    ],
    [("000-299", 1000)],
  )
}

test "a bin isn't taken while some of its codes are lost before they get there" {
  expect offers(with_a_full_annex("000-299, 600-999", "300-599")).is_empty()
  expect offers(with_a_full_annex("00000-59998, 600-999", "300-599")).is_empty()
  expect offers(with_a_full_annex("000-999", "300-599")) == ["000–299 at Annex: 1000"]
}

test "misdirected codes aren't taken off the label that would put them right" {
  expect offers(with_a_full_annex("000-999", "300-499")).is_empty()
}

// Each card's heading and its saving.
fn headings(scheme: Scheme) -> List<Text> {
  suggest(Flow(scheme)).map(it => {
    Shortcut { table, mail, .. } = it.shortcut
    "{scheme.trucks[mail.truck].name} from {scheme.tables[table].name}: {it.handlings_saved}"
  })
}

test "a suggestion may fill a table, but not by one parcel more" {
  expect headings(samples.with_north_at(2900))
    == ["Boston from Intake: 1000", "Chicago from Intake: 100"]
  expect headings(samples.with_north_at(each(2500, 2899))) == ["Boston from Intake: 1000"]
}

test "a suggestion may lighten an overloaded table, but not add to it" {
  scheme = samples.with_north_at(500)
  expect headings(scheme) == ["Boston from Intake: 1000"]
  expect suggest(Flow(scheme))[0].loads
    == [LoadChange { table: TableId(2), before: 2000, after: 1000 }]
}

test "a suggestion that's withheld leaves its place to the next" {
  var scheme = samples.with_north_at(2900)
  (south, annex) = (TableId(3), scheme.add_table("Annex", bin_count: 5))
  scheme.set_wire(south, 1, :table(annex))
  scheme.add_bin(south)
  for bin in 0..5 {
    range = notation.read_range("{600 + bin}")
    truck = scheme.add_truck(Truck { name: "Van {bin + 1}", serves: [range] })
    scheme.set_label(annex, bin, [range])
    scheme.set_wire(annex, bin, :truck(truck))
    scheme.volumes.push(Volume { note: "", range, parcels: 5 - bin })
  }

  vans: List<Text> = ["Van 1 from South: 5", "Van 2 from South: 4", "Van 3 from South: 3"]
  scheme.set_capacity(TableId(2), 2915)
  expect headings(scheme) == ["Boston from Intake: 1000", "Chicago from Intake: 100"] + vans
  scheme.set_capacity(TableId(2), 2914)
  expect headings(scheme) == ["Boston from Intake: 1000"] + vans + ["Van 4 from South: 2"]
}

test "whatever is suggested on a roomy floor is still suggested just if its tables can bear it" (
  center: Center,
) {
  var roomy = center.scheme()
  for id in roomy.tables.keys() { roomy.set_capacity(id, volumes.max_parcels) }
  for suggestion in suggest(Flow(roomy)) {
    var tight = roomy, rising = List<TableId>()
    for id, _ in roomy.tables {
      load = load_slowly(suggestion.after, center.spread, id)
      if load > load_slowly(roomy, center.spread, id) { rising.push(id) }
      tight.set_capacity(id, if rising.has(id) { load } else { 0 })
    }

    expect suggest(Flow(tight)).any(it => it.shortcut == suggestion.shortcut)
    for id in rising {
      var too_tight = tight
      too_tight.set_capacity(id, tight.tables[id].capacity - 1)
      expect not suggest(Flow(too_tight)).any(it => it.shortcut == suggestion.shortcut)
    }
  }
}

test "mail that's in an overlap gets no direct bin until that's mended" {
  expect headings(samples.with_a_second_label("400-999")).is_empty()
  expect headings(samples.with_a_second_label("500-999")) == ["Chicago from East: 1000"]
}

test "a parcel that's put in either bin of an overlap goes the way that it did" (
  center: Center,
  strays: [Stray; 2],
) {
  scheme = center.scheme_with(strays)
  for suggestion in suggest(Flow(scheme)) {
    for code in center.spread.probes() {
      for (id, upper, _) in pairs_sharing(scheme, code) {
        var before = copy scheme, after = copy suggestion.after
        expect walk_slowly(after, code) == walk_slowly(before, code)
        before.set_label(id, upper, [])
        after.set_label(id, upper, [])
        expect walk_slowly(after, code) == walk_slowly(before, code)
      }
    }
  }
}

test "beside an overlap no draft is lost, and a card names just the mail that moves" (
  center: Center,
  strays: [Stray; 2],
) {
  flow = Flow(center.scheme_with(strays))
  expect_no_lost_draft(flow)
  for suggestion in suggest(flow) { expect_a_true_card(suggestion, center.spread) }
}
