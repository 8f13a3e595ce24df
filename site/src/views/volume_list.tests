import json
import test_tabs { BrowserTab, css, open_tab, role }
import ../rules/examples
import ../rules/notation
import ../rules/scheme { Scheme }
import ../rules/volumes { Volume }
import ../support/driving { saved }

with test_tabs

fn open_volumes() -> BrowserTab {
  tab = open_tab("/")
  tab.click(role(:tab, "Volumes"))
  tab
}

fn parcels(tab: BrowserTab) -> List<Text> { tab.texts(css(".totals dd:not(.figure)"))[..4] }

test "a volume's parcels and codes can be changed, and it can be removed" {
  tab = open_volumes()
  tab.type("Parcels for 995–999", "1,000")
  tab.type("Codes 995–999", "990-999")
  tab.press("enter")
  expect parcels(tab) == ["23,840 parcels", "310 parcels", "200 parcels", "500 parcels"]
  tab.click("Remove 006–009")
  expect parcels(tab)[2] == "0 parcels" and tab.value("Note for 010–069") == "New England"
}

test "a new volume adds to those that it overlaps, once it can be read" {
  tab = open_volumes()
  tab.type("New codes", "00601")
  tab.type("New parcels", "2.5")
  tab.click("Add a range")
  expect tab.texts(role(:alert)) == ["“2.5” isn't a whole number from 0 to 1,000,000,000."]
  tab.type("New parcels", "25")
  tab.press("enter")
  expect parcels(tab)[2] == "225 parcels" and tab.value("New codes") == ""
}

test "a forecast replaces the volumes, and a bad one changes nothing" {
  tab = open_volumes()
  tab.add_file("bad.csv", "text/csv", "606,70\n99-100,5".bytes)
  tab.add_file("good.csv", "text/csv", "codes,parcels\n606,70\n889,5".bytes)
  tab.type(css(".report input[type=file]"), "bad.csv")
  expect tab.has_text(css(".toasts"), "Nothing was imported. Line 2:") and tab.is_disabled("Undo")
  tab.type(css(".report input[type=file]"), "good.csv")
  expect parcels(tab) == ["70 parcels", "5 parcels", "0 parcels", "0 parcels"]
}

test "a forecast is imported as a spreadsheet writes it" {
  tab = open_volumes()
  tab.add_file("sheet.csv", "text/csv", "\r\nZIP3,Parcels,,\r\n606,70,,\r\n889,5,Nevada,\r\n".bytes)
  tab.type(css(".report input[type=file]"), "sheet.csv")
  expect tab.has_text(css(".toasts"), "Imported 2 ranges.")
  expect parcels(tab) == ["70 parcels", "5 parcels", "0 parcels", "0 parcels"]
}

test "a forecast that isn't UTF-8 is refused, with a way forward" {
  windows_1252 = concat(["950,70,San Jos".bytes, [0xe9]])
  utf_16 = concat([[0xff, 0xfe], "950,70".bytes.flat_map(byte => [byte, 0])])
  tab = open_volumes()
  tab.add_file("sheet.csv", "text/csv", each(windows_1252, utf_16))
  tab.type(css(".report input[type=file]"), "sheet.csv")
  expect tab.has_text(css(".toasts"), "save it as CSV UTF-8") and tab.is_disabled("Undo")
}

test "Remove works on another row while new codes are still being typed" {
  tab = open_volumes()
  tab.type("Codes 006–009", "980")

  // Asking for a box moves the test to Chromium. The simulated browser's click can't miss.
  _ = tab.bounding_box("Remove 150–269")
  tab.click("Remove 150–269")
  var expected = examples.december().volumes
  expected[0] = Volume { note: "Puerto Rico", range: notation.read_range("980"), parcels: 200 }
  expect expected.remove(4).note == "Mid-Atlantic"
  expect saved(tab)?.volumes == expected
  expect tab.value("Note for 980") == "Puerto Rico" and tab.count(css("tbody tr")) == 13
}

// The example's volumes, sorted by a column, with text typed that will move Puerto Rico's row
// past the Mid-Atlantic's.
fn with_a_row_about_to_move(column: Int) -> BrowserTab {
  tab = test_tabs.open_blank_tab()
  tab.add_touch_screen()
  tab.visit("/")
  tab.click(role(:tab, "Volumes"))
  (heading, field, typed) = [
    ("Codes", "Codes 006–009", "980"),
    ("Parcels a shift", "Parcels for 006–009", "9000"),
    ("Note", "Note for 006–009", "Antilles"),
  ][column]
  if column > 0 { tab.click(css("th button", text: heading)) }
  tab.type(field, typed)
  tab
}

test "whatever the rows are sorted by, a press saves what's typed and lands on its own row" {
  set_time_limit(120s)
  tab = with_a_row_about_to_move(each(0..3))
  before = tab.bounding_box("Remove 150–269")
  match each("click", "tap", "double click") {
    "click" => tab.click("Remove 150–269")
    "tap" => tab.tap("Remove 150–269")
    else => {
      tab.double_click("Parcels for 150–269")
      expect tab.is_focused("Parcels for 150–269") and tab.bounding_box("Remove 150–269") == before
      tab.click("Remove 150–269")
    }
  }

  (kept, example) = (saved(tab)?.volumes else [], examples.december().volumes)
  expect kept[0] != example[0] and kept[1..] == example[1..4] + example[5..]
}

fn last_row(tab: BrowserTab) -> Text? {
  tab.attribute(css("tbody tr:last-child button"), "aria-label")
}

test "a changed row is sorted into place at Enter, at Tab or after a click" {
  tab = open_volumes()
  tab.type("Codes 006–009", "999")
  match each("enter", "tab", "heading", "remove") {
    "heading" => tab.click(css("h1"))
    "remove" => tab.click("Remove 150–269")
    key => tab.press(key)
  }

  expect last_row(tab) == "Remove 999"
}

test "while the rows keep their order, they show what was saved and what another tab adds" {
  (first, second) = (open_volumes(), open_volumes())
  first.type("Codes 006–009", "999")
  first.click("Note for 150–269")
  expect first.value("Note for 999") == "Puerto Rico" and last_row(first) == "Remove 995–999"
  second.type("New codes", "500")
  second.type("New parcels", "25")
  second.press("enter")
  expect first.value("Parcels for 500") == "25" and last_row(first) == "Remove 999"
}
