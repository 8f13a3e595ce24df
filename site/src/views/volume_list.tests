import test_tabs { BrowserTab, css, role }
import ../support/driving { open_volumes }

with test_tabs

fn parcels(tab: BrowserTab) -> List<Text> { tab.texts(css(".totals dd:not(.figure)"))[..4] }

test "a volume's parcels and codes can be changed, and it can be removed" {
  tab = open_volumes()
  tab.type("Parcels for 995–999", "1,000")
  tab.type("Codes 995–999", "990-999")
  tab.press("enter")
  expect parcels(tab) == ["23,840 parcels", "310 parcels", "200 parcels", "500 parcels"]
  tab.click("Remove 006–009")
  expect parcels(tab)[2] == "0 parcels" and tab.value("Note for 010–069") == "New England"
}

test "a new volume adds to those that it overlaps, once it can be read" {
  tab = open_volumes()
  tab.type("New codes", "00601")
  tab.type("New parcels", "2.5")
  tab.click("Add a range")
  expect tab.texts(role(:alert)) == ["“2.5” isn't a whole number from 0 to 1,000,000,000."]
  tab.type("New parcels", "25")
  tab.press("enter")
  expect parcels(tab)[2] == "225 parcels" and tab.value("New codes") == ""
}

test "a forecast replaces the volumes, and a bad one changes nothing" {
  tab = open_volumes()
  tab.add_file("bad.csv", "text/csv", "606,70\n99-100,5".bytes)
  tab.add_file("good.csv", "text/csv", "codes,parcels\n606,70\n889,5".bytes)
  tab.type(css(".report input[type=file]"), "bad.csv")
  expect tab.has_text(css(".toasts"), "Nothing was imported. Line 2:") and tab.is_disabled("Undo")
  tab.type(css(".report input[type=file]"), "good.csv")
  expect parcels(tab) == ["70 parcels", "5 parcels", "0 parcels", "0 parcels"]
}

test "a forecast is imported as a spreadsheet writes it" {
  tab = open_volumes()
  tab.add_file("sheet.csv", "text/csv", "\r\nZIP3,Parcels,,\r\n606,70,,\r\n889,5,Nevada,\r\n".bytes)
  tab.type(css(".report input[type=file]"), "sheet.csv")
  expect tab.has_text(css(".toasts"), "Imported 2 ranges.")
  expect parcels(tab) == ["70 parcels", "5 parcels", "0 parcels", "0 parcels"]
}

test "a forecast that isn't UTF-8 is refused, with a way forward" {
  windows_1252 = concat(["950,70,San Jos".bytes, [0xe9]])
  utf_16 = concat([[0xff, 0xfe], "950,70".bytes.flat_map(byte => [byte, 0])])
  tab = open_volumes()
  tab.add_file("sheet.csv", "text/csv", each(windows_1252, utf_16))
  tab.type(css(".report input[type=file]"), "sheet.csv")
  expect tab.has_text(css(".toasts"), "save it as CSV UTF-8") and tab.is_disabled("Undo")
}
