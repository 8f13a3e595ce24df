import test_tabs { BrowserTab, css, open_tab, role }

with test_tabs

// What to press to get to a field, the field, and each thing to press that takes it away.
fn fields() -> List<(Text, Text, List<Text>)> {
  [
    ("Edit West table", "Label of bin 1", ["Done", "Add a bin", "Remove bin 3", "Add a truck"]),
    ("Edit West table", role(:field, "Capacity"), ["Done", "Edit East table"]),
    ("Edit Boston truck", "Codes that it serves", ["Done", "Edit West table"]),
    (role(:tab, "Volumes"), "Codes 006–009", [role(:tab, "Floor"), "Remove 010–069"]),
    (role(:tab, "Volumes"), "Parcels for 006–009", [role(:tab, "Workload")]),
  ]
}

fn warnings(tab: BrowserTab) -> List<Text> {
  tab.texts(css(".toasts [data-kind]")).map(text => text.cut_text(" wasn't saved.").0)
}

test "however a field goes, the page says so just when what was typed in it wasn't saved" {
  set_time_limit(120s)
  (opener, field, closers) = fields()[each(0..5)]
  tab = open_tab("/")
  for closer in closers {
    for (typed, is_readable) in [("1.5", false), ("123", true)] {
      tab.store(:unsent, "scheme", none)
      tab.reload()
      tab.click(opener)
      tab.type(field, typed)
      tab.click(closer)
      expect warnings(tab) == if is_readable { [] } else { ["“{typed}”"] }
    }
  }
}

fn retype_last_character(tab: BrowserTab, typed: Str) {
  tab.press("backspace")
  tab.press(typed[typed.size - 1..])
}

test "text that can't be saved is still warned of after it's been retyped" {
  set_time_limit(120s)
  (opener, field, typed, closer) = each(
    ("Edit Intake table", role(:field, "Capacity"), "25.000", "Done"),
    ("Edit Intake table", "Label of bin 1", "000-39", "Done"),
    ("Edit West table", "Name", "East", "Done"),
    (role(:tab, "Volumes"), "Parcels for 010–069", "1.5", role(:tab, "Floor")),
  )
  tab = open_tab("/")
  tab.click(opener)
  tab.type(field, typed)
  tab.press("enter")
  advice = tab.texts(role(:alert))
  retype_last_character(tab, typed)
  expect advice.size == 1 and tab.count(role(:alert)) == 0 and tab.value(field) == typed

  last_key = each("enter", "escape", "")
  if last_key != "" { tab.press(last_key) }
  expect tab.texts(role(:alert)) == if last_key == "enter" { advice } else { [] }
  tab.click(closer)
  expect warnings(tab) == if last_key == "escape" { [] } else { ["“{typed}”"] }
  expect tab.is_disabled("Undo")
}
