const northeast = [Range { first: 0, last: 14_999 }]

test "removing a truck unwires its bins, and keeps their labels" {
  var scheme = Scheme()
  boston = scheme.add_truck(Truck { name: "Boston", serves: northeast })
  scheme.set_label(scheme.intake, 0, northeast)
  scheme.set_wire(scheme.intake, 0, :truck(boston))
  expect scheme.tables[scheme.intake].bins[0].wire == Place.truck(boston)
  scheme.remove(:truck(boston))
  expect scheme.tables[scheme.intake].bins[0] == Bin { label: northeast }
}

test "the intake can't be removed until another table takes its place" {
  var scheme = Scheme()
  (first, second) = (scheme.intake, scheme.add_table("East"))
  scheme.remove(:table(first))
  expect scheme.tables.size == 2
  scheme.set_intake(second)
  scheme.remove(:table(first))
  expect scheme.tables.keys() == [second]
}

test "a change to something that has gone does nothing" {
  var scheme = Scheme()
  scheme.set_wire(scheme.intake, 0, :table(TableId(9)))
  scheme.set_label(scheme.intake, 4, northeast)
  scheme.remove_bin(scheme.intake, 4)
  _ = scheme.rename(:truck(TruckId(1)), "Boston")
  scheme.set_intake(TableId(9))
  expect scheme == Scheme()
}

test "a saved scheme reads back, unless a wire leads nowhere" {
  var scheme = Scheme()
  scheme.set_wire(scheme.intake, 0, :table(scheme.add_table("East")))
  saved = json.encode(scheme)
  expect json.try_decode<Scheme>(saved) == scheme
  expect json.try_decode<Scheme>(saved.replace(`"table":2`, `"table":3`)) is none
}

test "a taken name is refused to a rename, and numbered for what's added" {
  var scheme = Scheme()
  (east, truck) =
    (scheme.add_table("intake"), scheme.add_truck(Truck { name: "Intake", serves: [] }))
  _ = scheme.add_truck(Truck { name: "INTAKE", serves: [] })
  expect not scheme.rename(:table(east), "Intake ") and not scheme.rename(:truck(truck), "intake 2")
  expect scheme.places().map(it => scheme.name_of(it))
    == ["Intake", "intake 2", "Intake", "INTAKE 2"]
}

// The page wrote this before it kept names apart. The first table isn't the one with the lowest id.
const with_twin_tables = `{"intake":1,"tables":[[2,{"name":"East","bins":[{"label":[{"first":0,"last":99}],"wire":{"truck":1}}],"capacity":5}],[1,{"name":"east","bins":[{"label":[],"wire":{"table":2}}],"capacity":6}]],"trucks":[[1,{"name":"East","serves":[{"first":7,"last":8}]}]],"volumes":[{"note":"east","range":{"first":1,"last":2},"parcels":3}]}`

test "a scheme with twin tables is read, and written as it was but for the later name" {
  expect json.encode(json.decode<Scheme>(with_twin_tables))
    == with_twin_tables.replace(`"name":"east"`, `"name":"east 2"`)
  expect json.try_decode<Scheme>(with_twin_tables.replace(`"intake":1`, `"intake":3`)) is none
}

test "a scheme that was saved when a run of spaces made a name different still opens" {
  earlier = with_twin_tables.replace(`"name":"East","bins"`, `"name":"Far East","bins"`)
  expect json.encode(json.decode<Scheme>(earlier.replace(`"name":"east"`, `"name":"Far  East"`)))
    == earlier.replace(`"name":"east"`, `"name":"Far  East 2"`)
}
