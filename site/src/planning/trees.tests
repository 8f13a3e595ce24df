import ./every_tree { SmallOutline, best_slowly }

test "the bins that a floor lacks are the fewest that give it a tree" (drawn: SmallOutline) {
  set_time_limit(120s)
  var outline = drawn.outline()
  lacking = outline.bins_lacking()
  if lacking == 0 { return }
  for table in 0..outline.tables.size {
    var short = copy outline
    short.tables[table].bins += lacking - 1
    expect best_slowly(short) is none
  }

  outline.tables[intake].bins += lacking
  expect outline.bins_lacking() == 0 and best_slowly(outline) is not none
}
