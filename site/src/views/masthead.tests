import test_tabs { css, open_tab }
import ../support/driving { labels, set_label }

with test_tabs

test "each change can be undone and redone, by button or by key" {
  tab = open_tab("/")
  expect tab.is_disabled("Undo")
  tab.click("Edit West table")
  set_label(tab, 3, "995")
  tab.click("Remove this table")
  expect labels(tab, "West").is_empty()
  tab.click("Undo")
  expect labels(tab, "West") == ["800–898", "899–994", "995"]
  tab.press("ctrl+z")
  expect labels(tab, "West")[2] == "spare" and tab.is_disabled("Undo")
  tab.press("ctrl+shift+z")
  tab.reload()
  expect labels(tab, "West")[2] == "995"
}

test "the Redo button brings back what Undo took, until another change is made" {
  tab = open_tab("/")
  unassigned = css(".totals [data-tone=unassigned] dd")
  tab.click("Edit West table")
  set_label(tab, 2, "899-999")
  expect tab.texts(unassigned) == ["0 codes", "0 parcels"]
  tab.click("Undo")
  expect tab.texts(unassigned) == ["500 codes", "150 parcels"]
  tab.click("Redo")
  expect tab.texts(unassigned) == ["0 codes", "0 parcels"]

  tab.click("Undo")
  expect tab.is_enabled("Redo")
  set_label(tab, 2, "899-996")
  expect tab.texts(unassigned) == ["300 codes", "90 parcels"] and tab.is_disabled("Redo")
}

test "retyping a label as it was isn't a step" {
  tab = open_tab("/")
  tab.click("Edit West table")
  set_label(tab, 1, "80000-89899")
  expect tab.value("Label of bin 1") == "800–898" and tab.is_disabled("Undo")
}

test "undoing a new table closes its editor, and so does Escape" {
  tab = open_tab("/")
  tab.click("Add a table")
  expect tab.count(css(".editor")) == 1
  tab.click("Undo")
  expect tab.count(css(".editor")) == 0
  tab.click("Add a truck")
  tab.press("escape")
  expect tab.count(css(".editor")) == 0
}

test "two tabs keep each other's changes, and neither can undo the other's" {
  (first, second) = (open_tab("/"), open_tab("/"))
  first.click("Edit West table")
  second.click("Edit West table")
  second.type("Label of bin 1", "800-888")
  set_label(first, 3, "995")
  second.press("enter")
  expect labels(first, "West") == ["800–888", "899–994", "995"]
  expect first.is_disabled("Undo")
  second.click("Undo")
  expect labels(first, "West") == ["800–898", "899–994", "995"] and second.is_disabled("Undo")
}
