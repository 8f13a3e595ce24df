import json
import test_tabs { BrowserTab, css, open_tab }
import ../support/driving { saved, set_label, totals }

with test_tabs

fn open_with_earlier_save() -> BrowserTab {
  tab = open_tab("/")
  tab.store(:local, "scheme", json.encode(Scheme(intake_name: "Dock")))
  tab.reload()
  tab
}

fn tables(tab: BrowserTab) -> List<Text> { tab.texts(css(".table-card .name")) }

// A test can't kill its browser. Of the areas, only :unsent is promised to outlast that.
test "a change is saved where it outlasts a crash" {
  tab = open_tab("/")
  tab.click("Edit West table")
  set_label(tab, 3, "995")
  tab.click("Download")
  downloaded = json.decode<Scheme>(tab.downloads()[0].body.utf8_lossy())
  expect downloaded != examples.december()
  expect saved(tab) == downloaded
}

test "the page says so if what was saved can't be read" {
  tab = open_tab("/")
  tab.store(each(test_tabs.TabStorageArea.unsent, :local), "scheme", "\{")
  tab.reload()
  expect tab.has_text(css(".alert"), "couldn't be read") and totals(tab)[0] == "98,100 codes"
  tab.click("Add a table")
  expect tab.count(css(".alert")) == 0
}

test "what an earlier version saved is carried over, and can be got back by Undo" {
  tab = open_with_earlier_save()
  expect tables(tab) == ["Dock"]
  tab.click("Add a table")
  expect tables(tab) == ["Dock", "Table 1"] and tab.stored(:local, "scheme") is none
  tab.click("Undo")
  tab.reload()
  expect tables(tab) == ["Dock"]
}

test "what an earlier version saved is kept if the next save fails" {
  tab = open_with_earlier_save()
  tab.set_storage_full(true)
  tab.click("Add a table")
  expect tables(tab) == ["Dock", "Table 1"]
  expect tab.has_text(test_tabs.role(:alert), "couldn't be saved")
  tab.reload()
  expect tables(tab) == ["Dock"]
}

test "two tabs that opened on an earlier version's save keep each other's changes" {
  (first, second) = (open_with_earlier_save(), open_tab("/"))
  first.click("Add a table")
  second.click("Add a table")
  expect tables(first) == ["Dock", "Table 1", "Table 2"] and tables(second) == tables(first)
}
