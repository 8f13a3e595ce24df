import test_tabs { css, open_tab, role }
import ../rules/scheme { Scheme }
import ../support/driving { labels, open_with, set_label, totals }

with test_tabs

test "December's four problems can be mended" {
  tab = open_tab("/")
  tab.click("Edit West table")
  set_label(tab, 1, "800-888")
  set_label(tab, 2, "889-999")
  expect totals(tab)[..4] == ["99,600 codes", "0 codes", "400 codes", "0 codes"]

  tab.click("Edit Northeast table")
  tab.type("Wire of bin 3", "Atlanta truck")
  tab.click("Done")
  expect tab.texts(css(".problems h3 span")) == ["Overlap"]

  tab.click("Edit Central")
  expect tab.count(css(".editor .badge")) == 2
  set_label(tab, 2, "700-799")
  tab.click("Done")
  expect tab.is_visible("Problems (0)")
  expect tab.texts(css(".overloads .alert")) == ["East is overloaded, by 1,800 parcels."]
  tab.reload()
  expect totals(tab) == ["100,000 codes", "0 codes", "0 codes", "0 codes", "2.33× each"]
}

test "the editor has each bin's parcels" {
  tab = open_tab("/")
  tab.click("Edit East table")
  expect tab.texts(css(".bins header small")) == ["8,000 parcels", "1,200 parcels", "2,600 parcels"]
}

test "a table's name, capacity and bins can be changed" {
  tab = open_tab("/")
  tab.click("Edit East table")
  tab.type(role(:field, "Capacity"), "11,800")
  tab.type("Name", " ")
  tab.press("enter")
  expect tab.texts(role(:alert)) == ["Give it a name."] and tab.count(css(".overloaded")) == 0
  tab.type("Name", "Seaboard")
  tab.click("Add a bin")
  expect tab.is_focused("Label of bin 4")
  tab.double_click("Remove bin 2")
  expect labels(tab, "Seaboard") == ["000–149", "270–399", "spare"]
}

test "mail can start at another table" {
  tab = open_tab("/")
  tab.click("Edit Central table")
  tab.click("Start mail here")
  expect totals(tab) == ["40,000 codes", "0 codes", "0 codes", "60,000 codes", "1.00× each"]
}

test "a scheme can be built from nothing" {
  tab = open_with(Scheme())
  tab.click("Add a truck")
  tab.type("Codes that it serves", "000-499")
  tab.click("Add a table")
  set_label(tab, 1, "000-599")
  tab.type("Wire of bin 1", "Dock 1 truck")
  tab.press_in("Edit Intake table", "enter")
  expect not tab.is_visible("Remove this table")
  set_label(tab, 1, "000-899")
  tab.type("Wire of bin 1", "Table 1 table")
  expect totals(tab)[..4] == ["50,000 codes", "10,000 codes", "0 codes", "40,000 codes"]
  expect tab.texts(css(".editor .problems b")) == ["900–999"]
}

test "removing a truck or a table leaves its mail unassigned" {
  tab = open_tab("/")
  tab.click("Edit Dallas truck")
  tab.click("Remove this truck")
  expect tab.texts(css(".problems b"))[0] == "700–799"
  expect tab.has_text(css(".problems"), "Bin 2 at Central isn't wired to anything.")
  expect tab.texts(css(".unwired .label")) == ["690–799"]
  tab.click("Edit Northeast")
  tab.click("Remove this table")
  expect totals(tab)[..4] == ["73,500 codes", "1,000 codes", "0 codes", "25,500 codes"]
}

test "a label that can't be read is kept for mending, and changes nothing" {
  tab = open_tab("/")
  tab.click("Edit West table")
  set_label(tab, 1, "898-800")
  expect tab.texts(role(:alert)) == ["“898-800” runs backwards. Put the lower code first."]
  expect tab.value("Label of bin 1") == "898-800" and labels(tab, "West")[0] == "800–898"
  tab.press("escape")
  expect tab.value("Label of bin 1") == "800–898" and tab.count(role(:alert)) == 0
}

test "a label that's left half typed goes to its own table, or nowhere" {
  tab = open_tab("/")
  tab.click("Edit West table")
  tab.type("Label of bin 3", "995")
  tab.click("Edit Central table")
  tab.type("Label of bin 3", "12")
  tab.click("Edit West table")
  expect tab.value("Label of bin 3") == "995" and tab.count(role(:alert)) == 0
  expect labels(tab, "Central")[2] == "spare"
}

test "Done doesn't throw away a mistyped label without saying so" {
  tab = open_tab("/")
  tab.click("Edit West table")
  tab.type("Label of bin 1", "800-888, 1234")
  tab.click("Done")
  expect labels(tab, "West")[0] == "800–898"
  expect tab.has_text(css(".toasts"), "“800-888, 1234” wasn't saved. “1234” isn't a code")
}

test "a label in the editor is clear of its field" {
  tab = open_tab("/")
  tab.click("Edit Central")
  expect tab.bounding_box(role(:field, "Name")).y > tab.bounding_box(css(".pair")).y + 12.0
}

test "a button stays under the pointer when leaving a field brings up advice, or mends a problem" {
  for label in ["ann@example.com", "700-799"] {
    tab = open_tab("/", browser: label)
    tab.click("Edit Central")
    before = tab.bounding_box("Remove this table")
    set_label(tab, 2, label)
    expect tab.bounding_box("Remove this table") == before
    tab.type("Label of bin 3", label)
    tab.click("Remove this table")
    expect labels(tab, "Central").is_empty()
  }
}
