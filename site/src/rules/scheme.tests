const northeast = [Range { first: 0, last: 14_999 }]

test "removing a truck unwires its bins, and keeps their labels" {
  var scheme = Scheme()
  boston = scheme.add_truck(Truck { name: "Boston", serves: northeast })
  scheme.set_label(scheme.intake, 0, northeast)
  scheme.set_wire(scheme.intake, 0, :truck(boston))
  expect scheme.tables[scheme.intake].bins[0].wire == Place.truck(boston)
  scheme.remove(:truck(boston))
  expect scheme.tables[scheme.intake].bins[0] == Bin { label: northeast }
}

test "the intake can't be removed until another table takes its place" {
  var scheme = Scheme()
  (first, second) = (scheme.intake, scheme.add_table("East"))
  scheme.remove(:table(first))
  expect scheme.tables.size == 2
  scheme.set_intake(second)
  scheme.remove(:table(first))
  expect scheme.tables.keys() == [second]
}

test "a change to something that has gone does nothing" {
  var scheme = Scheme()
  scheme.set_wire(scheme.intake, 0, :table(TableId(9)))
  scheme.set_label(scheme.intake, 4, northeast)
  scheme.remove_bin(scheme.intake, 4)
  scheme.rename(:truck(TruckId(1)), "Boston")
  scheme.set_intake(TableId(9))
  expect scheme == Scheme()
}

test "a saved scheme reads back, unless a wire leads nowhere" {
  var scheme = Scheme()
  scheme.set_wire(scheme.intake, 0, :table(scheme.add_table("East")))
  saved = json.encode(scheme)
  expect json.try_decode<Scheme>(saved) == scheme
  expect json.try_decode<Scheme>(saved.replace(`"table":2`, `"table":3`)) is none
}
