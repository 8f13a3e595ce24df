import test_tabs { BrowserTab, css, open_tab, role }
import ../rules/examples
import ../rules/notation
import ../rules/volumes { Volume }
import ../support/driving { column, open_volumes, saved }

with test_tabs

// The example's volumes, sorted by a column, with text typed that will move Puerto Rico's row
// past the Mid-Atlantic's.
fn with_a_row_about_to_move(column: Int) -> BrowserTab {
  tab = test_tabs.open_blank_tab()
  tab.add_touch_screen()
  tab.visit("/")
  tab.click(role(:tab, "Volumes"))
  (heading, field, typed) = [
    ("Codes", "Codes 006–009", "980"),
    ("Parcels a shift", "Parcels for 006–009", "9000"),
    ("Note", "Note for 006–009", "Antilles"),
  ][column]
  if column > 0 { tab.click(css("th button", text: heading)) }
  tab.type(field, typed)
  tab
}

fn last_row(tab: BrowserTab) -> Text? {
  tab.attribute(css("tbody tr:last-child button"), "aria-label")
}

test "Remove works on another row while new codes are still being typed" {
  tab = open_volumes()
  tab.type("Codes 006–009", "980")

  // Asking for a box moves the test to Chromium. The simulated browser's click can't miss.
  _ = tab.bounding_box("Remove 150–269")
  tab.click("Remove 150–269")
  var expected = examples.december().volumes
  expected[0] = Volume { note: "Puerto Rico", range: notation.read_range("980"), parcels: 200 }
  expect expected.remove(4).note == "Mid-Atlantic"
  expect saved(tab)?.volumes == expected
  expect tab.value("Note for 980") == "Puerto Rico" and tab.count(css("tbody tr")) == 13
}

test "whatever the rows are sorted by, a press saves what's typed and lands on its own row" {
  set_time_limit(120s)
  tab = with_a_row_about_to_move(each(0..3))
  before = tab.bounding_box("Remove 150–269")
  match each("click", "tap", "double click") {
    "click" => tab.click("Remove 150–269")
    "tap" => tab.tap("Remove 150–269")
    else => {
      tab.double_click("Parcels for 150–269")
      expect tab.is_focused("Parcels for 150–269") and tab.bounding_box("Remove 150–269") == before
      tab.click("Remove 150–269")
    }
  }

  (kept, example) = (saved(tab)?.volumes else [], examples.december().volumes)
  expect kept[0] != example[0] and kept[1..] == example[1..4] + example[5..]
}

test "a changed row is sorted into place at Enter, at Tab or after a click" {
  tab = open_volumes()
  tab.type("Codes 006–009", "999")
  match each("enter", "tab", "heading", "remove") {
    "heading" => tab.click(css("h1"))
    "remove" => tab.click("Remove 150–269")
    key => tab.press(key)
  }

  expect last_row(tab) == "Remove 999"
}

test "while the rows keep their order, they show what was saved and what another tab adds" {
  (first, second) = (open_volumes(), open_volumes())
  first.type("Codes 006–009", "999")
  first.click("Note for 150–269")
  expect first.value("Note for 999") == "Puerto Rico" and last_row(first) == "Remove 995–999"
  second.type("New codes", "500")
  second.type("New parcels", "25")
  second.press("enter")
  expect first.value("Parcels for 500") == "25" and last_row(first) == "Remove 999"
}

test "a press on a table's row saves the capacity that's being typed, and opens that table" {
  tab = open_tab("/")
  tab.click(role(:tab, "Workload"))
  tab.click("East")
  tab.type(role(:field, "Capacity"), "99,000")
  before = tab.bounding_box("West")
  tab.click("West")
  expect tab.texts(css(".editor h2")) == ["West table"] and tab.bounding_box("West").y < before.y
  expect column(tab, 1) == ["Intake", "Northeast", "West", "Central", "East"]
  expect column(tab, 4)[4] == "99,000"
}
