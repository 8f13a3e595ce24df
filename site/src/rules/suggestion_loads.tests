// No suggestion overloads a table, or adds to one that's overloaded.
import ../support/generated { Center, Way }
import ../support/samples
import ../support/slow_model { load_slowly }
import ./comparing { LoadChange }
import ./flow { Flow }
import ./notation
import ./scheme { TableId, Truck }
import ./suggestions { headings, suggest }
import ./volumes { Volume }

// Takes each suggestion for a roomy floor, and gives the tables just enough capacity for it, and
// then one parcel less.
fn expect_offered_just_if_bearable(center: Center) {
  var roomy = center.scheme()
  for id in roomy.tables.keys() { roomy.set_capacity(id, volumes.max_parcels) }
  for suggestion in suggest(Flow(roomy)) {
    var tight = roomy, rising = List<TableId>()
    for id, _ in roomy.tables {
      load = load_slowly(suggestion.after, center.spread, id)
      if load > load_slowly(roomy, center.spread, id) { rising.push(id) }
      tight.set_capacity(id, if rising.has(id) { load } else { 0 })
    }

    expect suggest(Flow(tight)).any(it => it.shortcut == suggestion.shortcut)
    for id in rising {
      var too_tight = tight
      too_tight.set_capacity(id, tight.tables[id].capacity - 1)
      expect not suggest(Flow(too_tight)).any(it => it.shortcut == suggestion.shortcut)
    }
  }
}

test "a suggestion may fill a table, but not by one parcel more" {
  expect headings(samples.with_north_at(2900))
    == ["Boston from Intake: 1000", "Chicago from Intake: 100"]
  expect headings(samples.with_north_at(each(2500, 2899))) == ["Boston from Intake: 1000"]
}

test "a suggestion may lighten an overloaded table, but not add to it" {
  scheme = samples.with_north_at(500)
  expect headings(scheme) == ["Boston from Intake: 1000"]
  expect suggest(Flow(scheme))[0].loads
    == [LoadChange { table: TableId(2), before: 2000, after: 1000 }]
}

test "a suggestion that's withheld leaves its place to the next" {
  var scheme = samples.with_north_at(2900)
  (south, annex) = (TableId(3), scheme.add_table("Annex", bin_count: 5))
  scheme.set_wire(south, 1, :table(annex))
  scheme.add_bin(south)
  for bin in 0..5 {
    range = notation.read_range("{600 + bin}")
    truck = scheme.add_truck(Truck { name: "Van {bin + 1}", serves: [range] })
    scheme.set_label(annex, bin, [range])
    scheme.set_wire(annex, bin, :truck(truck))
    scheme.volumes.push(Volume { note: "", range, parcels: 5 - bin })
  }

  vans: List<Text> = ["Van 1 from South: 5", "Van 2 from South: 4", "Van 3 from South: 3"]
  scheme.set_capacity(TableId(2), 2915)
  expect headings(scheme) == ["Boston from Intake: 1000", "Chicago from Intake: 100"] + vans
  scheme.set_capacity(TableId(2), 2914)
  expect headings(scheme) == ["Boston from Intake: 1000"] + vans + ["Van 4 from South: 2"]
}

test "whatever is suggested on a roomy floor is still suggested just if its tables can bear it" (
  center: Center,
) {
  expect_offered_just_if_bearable(center)
}

// Few generated centers have a suggestion that raises a load.
test "a swap that raises a table's load is suggested just if the table can bear it" {
  var ways = [Way { tables: [2, 3, 3], truck: 3, parcels: 0 }; 6]
  ways[0] = Way { tables: [2, 3, 3], truck: 1, parcels: 1000 }
  ways[1] = Way { tables: [1, 1, 1], truck: 2, parcels: 1500 }
  ways[2] = Way { tables: [2, 2, 2], truck: 2, parcels: 1000 }
  center = Center { spread: :lowest, ways, spare_at: none }
  expect suggest(Flow(center.scheme()))
    .any(it => it.loads.has(LoadChange { table: TableId(2), before: 2000, after: 2500 }))
  expect_offered_just_if_bearable(center)
}
