import test_tabs { BrowserTab, css, open_tab, role }

with test_tabs

// What to press to get to a field, the field, and each thing to press that takes it away.
fn fields() -> List<(Text, Text, List<Text>)> {
  [
    ("Edit West table", "Label of bin 1", ["Done", "Add a bin", "Remove bin 3", "Add a truck"]),
    ("Edit West table", role(:field, "Capacity"), ["Done", "Edit East table"]),
    ("Edit Boston truck", "Codes that it serves", ["Done", "Edit West table"]),
    (role(:tab, "Volumes"), "Codes 006–009", [role(:tab, "Floor"), "Remove 010–069"]),
    (role(:tab, "Volumes"), "Parcels for 006–009", [role(:tab, "Workload")]),
  ]
}

fn warnings(tab: BrowserTab) -> List<Text> {
  tab.texts(css(".toasts [data-kind]")).map(text => text.cut_text(" wasn't saved.").0)
}

test "however a field goes, the page says so just when what was typed in it wasn't saved" {
  set_time_limit(120s)
  (opener, field, closers) = fields()[each(0..5)]
  tab = open_tab("/")
  for closer in closers {
    for (typed, is_readable) in [("1.5", false), ("123", true)] {
      tab.store(:unsent, "scheme", none)
      tab.reload()
      tab.click(opener)
      tab.type(field, typed)
      tab.click(closer)
      expect warnings(tab) == if is_readable { [] } else { ["“{typed}”"] }
    }
  }
}
