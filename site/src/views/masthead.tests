import json
import test_tabs { css, open_tab }
import ../rules/examples
import ../support/driving { labels, set_label, totals }

with test_tabs

test "each change can be undone and redone, by button or by key" {
  tab = open_tab("/")
  expect tab.is_disabled("Undo")
  tab.click("Edit West table")
  set_label(tab, 3, "995")
  tab.click("Remove this table")
  expect labels(tab, "West").is_empty()
  tab.click("Undo")
  expect labels(tab, "West") == ["800–898", "899–994", "995"]
  tab.press("ctrl+z")
  expect labels(tab, "West")[2] == "spare" and tab.is_disabled("Undo")
  tab.press("ctrl+shift+z")
  tab.reload()
  expect labels(tab, "West")[2] == "995"
}

test "the Redo button brings back what Undo took, until another change is made" {
  tab = open_tab("/")
  unassigned = css(".totals [data-tone=unassigned] dd")
  tab.click("Edit West table")
  set_label(tab, 2, "899-999")
  expect tab.texts(unassigned) == ["0 codes", "0 parcels"]
  tab.click("Undo")
  expect tab.texts(unassigned) == ["500 codes", "150 parcels"]
  tab.click("Redo")
  expect tab.texts(unassigned) == ["0 codes", "0 parcels"]

  tab.click("Undo")
  expect tab.is_enabled("Redo")
  set_label(tab, 2, "899-996")
  expect tab.texts(unassigned) == ["300 codes", "90 parcels"] and tab.is_disabled("Redo")
}

test "retyping a label as it was isn't a step" {
  tab = open_tab("/")
  tab.click("Edit West table")
  set_label(tab, 1, "80000-89899")
  expect tab.value("Label of bin 1") == "800–898" and tab.is_disabled("Undo")
}

test "undoing a new table closes its editor, and so does Escape" {
  tab = open_tab("/")
  tab.click("Add a table")
  expect tab.count(css(".editor")) == 1
  tab.click("Undo")
  expect tab.count(css(".editor")) == 0
  tab.click("Add a truck")
  tab.press("escape")
  expect tab.count(css(".editor")) == 0
}

test "two tabs keep each other's changes, and neither can undo the other's" {
  (first, second) = (open_tab("/"), open_tab("/"))
  first.click("Edit West table")
  second.click("Edit West table")
  second.type("Label of bin 1", "800-888")
  set_label(first, 3, "995")
  second.press("enter")
  expect labels(first, "West") == ["800–888", "899–994", "995"]
  expect first.is_disabled("Undo")
  second.click("Undo")
  expect labels(first, "West") == ["800–898", "899–994", "995"] and second.is_disabled("Undo")
}

test "a scheme that's downloaded opens in another browser" {
  tab = open_tab("/")
  tab.click("Edit Central")
  set_label(tab, 3, "60601")
  tab.click("Download")
  file = tab.downloads()[0]

  other = open_tab("/", browser: "laptop")
  other.add_file(file.name, "application/json", file.body)
  other.type(css(".masthead input[type=file]"), file.name)
  expect labels(other, "Central") == ["400–699", "690–799", "60601"]
}

test "a file that isn't a scheme changes nothing" {
  tab = open_tab("/")
  tab.add_file(
    "list.json",
    "application/json",
    `{"intake":1,"tables":[],"trucks":[],"volumes":[]}`.bytes,
  )
  tab.type(css(".masthead input[type=file]"), "list.json")
  expect tab.has_text(css(".toasts"), "That file isn't a sort scheme") and tab.is_disabled("Undo")
}

test "starting over asks first if there's work to lose, and can be undone" {
  tab = open_tab("/")
  tab.click("Add a table")
  tab.click("New")
  tab.click("An empty floor")
  tab.click("Cancel")
  expect tab.count(css(".table-card")) == 6
  tab.click("New")
  tab.click("An empty floor")
  tab.click("Replace")
  expect totals(tab)[3] == "100,000 codes"
  tab.click("Undo")
  expect tab.count(css(".table-card")) == 6
}

test "the page says so if what was saved can't be read" {
  tab = open_tab("/")
  tab.store(each(test_tabs.TabStorageArea.unsent, :local), "scheme", "\{")
  tab.reload()
  expect tab.has_text(css(".alert"), "couldn't be read") and totals(tab)[0] == "98,100 codes"
  tab.click("Add a table")
  expect tab.count(css(".alert")) == 0
}

// The example as JSON, with other names for Dallas and Denver, which come after Chicago.
fn with_trucks_named(dallas: Str, denver: Str) -> Text {
  json.encode(examples.december()).replace("Dallas", dallas).replace("Denver", denver)
}

test "twins in a file or an older save are numbered, and nothing else changes" {
  (tab, twins) = (open_tab("/"), with_trucks_named("Chicago", "Chicago 2"))
  match each(none, some(test_tabs.TabStorageArea.unsent), some(:local)) {
    some(area) => {
      tab.store(area, "scheme", twins)
      tab.reload()
    }
    none => {
      tab.add_file("twins.json", "application/json", twins.bytes)
      tab.type(css(".masthead input[type=file]"), "twins.json")
    }
  }

  tab.click("Download")
  expect tab.downloads()[0].body.utf8_lossy() == with_trucks_named("Chicago 3", "Chicago 2")
}
