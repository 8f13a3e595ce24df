import ./every_tree { SmallFloor, best_slowly }

test "the bins that a floor lacks are the fewest that give it a tree" (drawn: SmallFloor) {
  set_time_limit(120s)
  var floor = drawn.floor()
  lacking = floor.bins_lacking()
  if lacking == 0 { return }
  for table in 0..floor.tables.size {
    var short = copy floor
    short.tables[table].bins += lacking - 1
    expect best_slowly(short) is none
  }

  floor.tables[intake].bins += lacking
  expect floor.bins_lacking() == 0 and best_slowly(floor) is not none
}
