import json
import ../planning/drafting
import ../support/describing { bins_at }
import ../support/generated { OneOfFive, Spread }
import ../support/samples { two_tables }
import ../support/slow_model { walk_slowly }
import ./flow { Flow }
import ./plan_checks
import ./plans { planned }
import ./scheme { Truck, TruckId }
import ./suggestions
import ./tally
import ./wording

fn handlings(scheme: Scheme) -> Int { tally.handlings(Flow(scheme)) }

fn ending(scheme: Scheme, code: Int) -> Text {
  wording.ending(scheme, walk_slowly(scheme, code), [Range { first: code, last: code }])
}

// Who serves a piece of code, and whether any parcels are expected for it.
data Lot { truck: OneOfFive?, is_busy: Bool }

// The tables have two bins each, so mail passes several of them.
fn deep_scheme(spread: Spread, lots: [Lot]) -> Scheme {
  var scheme = Scheme(bin_count: 2)
  for _ in 2..=5 { _ = scheme.add_table("Side", bin_count: 2) }
  for _ in 1..=5 { _ = scheme.add_truck(Truck { name: "Truck", serves: [] }) }
  for piece, lot in lots {
    range = spread.range_of((piece, piece))
    if lot.is_busy {
      scheme.volumes.push(volumes.Volume { note: "", range, parcels: 1 + piece })
    }

    truck = TruckId(lot.truck else continue)
    scheme.set_served(truck, scheme.trucks[truck].serves + [range])
  }

  scheme
}

// Tries each gap in turn, from the intake on, and keeps it filled if no parcel for it comes to the
// table and the scheme still has no mistakes.
fn shorten_slowly(edit scheme: Scheme, spread: Spread, id: TableId) {
  for index, bin in copy scheme.tables[id].bins {
    for i in 1..bin.label.size {
      gap = Range { first: bin.label[i - 1].last + 1, last: bin.label[i].first - 1 }
      var tried = copy scheme
      tried.set_label(id, index, codes.tidied(scheme.tables[id].bins[index].label + [gap]))
      has_parcels = spread.parts().any(part => {
        gap.has(part.first)
          and walk_slowly(tried, part.first).visits(id)
          and volumes.parcels_in(tried.volumes, part) > 0
      })

      if not has_parcels and plan_checks.check_no_mistakes(Flow(tried)) { scheme = tried }
    }

    if bin.wire is some(:table(next)) { shorten_slowly(edit scheme, spread, next) }
  }
}

test "a gap is filled if its parcels leave at an earlier table" {
  plan =
    planned(two_tables(["101, 103", "100, 102, 104", "105"], [("100-105", 600), ("101", 2000)]))
  expect bins_at(plan, "Intake") == ["100, 102, 104–105 to Side", "101, 103 to City"]
  expect bins_at(plan, "Side") == ["100–104 to Hills", "105 to Coast"]
  expect handlings(plan) == 3000
}

test "each gap is judged by itself, and one parcel is enough to leave it" {
  plan =
    planned(two_tables(["101", "100, 102, 104", "103"], [("100", 100), ("101", 2000), ("103", 1)]))
  expect bins_at(plan, "Side") == ["100–102, 104 to Hills", "103 to Coast"]
  expect handlings(plan) == 2202
}

test "a gap of just one code is filled" {
  plan = planned(
    two_tables(
      ["60601", "60000-60600, 60602-60999", "610-619"],
      [("600-619", 2000), ("60601", 5000)],
    )
  )
  expect bins_at(plan, "Intake") == ["60000–60600, 60602–61999 to Side", "60601 to City"]
  expect bins_at(plan, "Side") == ["600–609 to Hills", "610–619 to Coast"]
  expect handlings(plan) == 8999
}

test "the intake joins across codes that no truck serves, unless a parcel is expected" {
  (parcels, label) = each((0, "200–268"), (1, "200–212, 214–268"))
  plan = planned(
    two_tables(
      ["300-399", "200-212", "214-268"],
      [("300-399", 2000), ("200-212", 300), ("214-268", 200), ("213", u16(parcels))],
    )
  )
  expect bins_at(plan, "Intake") == ["{label} to Side", "300–399 to City"]
  expect bins_at(plan, "Side") == ["200–212 to Hills", "214–268 to Coast"]
  expect handlings(plan) == 3000 + parcels
}

test "a volume may cover a gap, and still have no whole parcel for it" {
  // The one parcel falls to the range's last code.
  (range, label) = each(("212-214", "200–268"), ("212-213", "200–212, 214–268"))
  plan = planned(two_tables(["300-399", "200-212", "214-268"], [("300-399", 2000), (range, 1)]))
  expect bins_at(plan, "Intake") == ["{label} to Side", "300–399 to City"]
}

test "a gap with no parcels is left whole if another bin has any of it" {
  plan = planned(two_tables(["101", "100, 102, 106", "104"], [("100", 100), ("101", 2000)]))
  expect bins_at(plan, "Intake") == ["100, 102–106 to Side", "101 to City"]
  expect bins_at(plan, "Side") == ["100–102, 106 to Hills", "104 to Coast"]
}

test "a truck's bin leaves out the unserved codes that can reach it" {
  plan = planned(two_tables(["300, 302", "200, 202", "204"], [("300", 2000), ("200", 300)]))
  expect bins_at(plan, "Intake") == ["200–204 to Side", "300, 302 to City"]
  expect bins_at(plan, "Side") == ["200, 202 to Hills", "204 to Coast"]
  expect ending(plan, 30_100) == "No bin at Intake has it."
  expect ending(plan, 20_100) == "No bin at Side has it."
}

test "a truck's bin joins across the unserved codes that can't reach it" {
  // The intake leaves 201 for its parcel, and 203–205 for City.
  plan = planned(two_tables(["204", "200, 202, 206", "207"], [("204", 2000), ("201", 1)]))
  expect bins_at(plan, "Intake") == ["200, 202, 206–207 to Side", "204 to City"]
  expect bins_at(plan, "Side") == ["200–206 to Hills", "207 to Coast"]
  expect ending(plan, 20_100) == "No bin at Intake has it."
  expect ending(plan, 20_300) == "No bin at Intake has it."
}

test "a file's labels aren't shortened, and neither are a suggestion's" {
  scheme = samples.scheme_of(
    [("City", "101"), ("Hills", "100, 102"), ("Coast", "103")],
    [
      ("Intake", [("101", "City"), ("100, 102-103", "Side")]),
      ("Side", [("100, 102", "Annex"), ("103", "Coast")]),
      ("Annex", [("100, 102", "Hills")]),
    ],
    [("100", 100), ("101", 2000)],
  )
  expect json.decode<Scheme>(json.encode(scheme)) == scheme
  expect bins_at(suggestions.suggest(Flow(scheme))[0].after, "Side")
    == ["100, 102 to Hills", "103 to Coast"]
  expect bins_at(shortened(scheme, VolumeIndex(scheme.volumes)), "Side")
    == ["100–102 to Annex", "103 to Coast"]
}

test "labels are as short as the rules allow, and take the same work" (
  spread: Spread,
  lots: [Lot; 12],
) {
  draft = Flow(drafting.draft(Flow(deep_scheme(spread, lots))) catch refusal {
    expect refusal == :nothing_served
    return
  })

  var expected = copy draft.scheme
  shorten_slowly(edit expected, spread, expected.intake)
  after = Flow(shortened(draft.scheme, draft.expected))
  expect after.scheme == expected
  expect tally.handlings(after) == tally.handlings(draft)
  for id in expected.tables.keys() {
    expect tally.load_at(after, id) == tally.load_at(draft, id)
    expect tally.is_in_use(after, id) == tally.is_in_use(draft, id)
  }
}
