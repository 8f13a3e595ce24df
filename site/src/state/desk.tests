import json
import test_tabs { open_tab }
import ../driving { set_label }

with test_tabs

// A test can't kill its browser. Of the areas, only :unsent is promised to outlast that.
test "a change is saved where it outlasts a crash" {
  tab = open_tab("/")
  tab.click("Edit West table")
  set_label(tab, 3, "995")
  tab.click("Download")
  downloaded = json.decode<Scheme>(tab.downloads()[0].body.utf8_lossy())
  expect downloaded != examples.december()
  expect json.try_decode<Scheme>(tab.stored(:unsent, "scheme") else "") == downloaded
}
