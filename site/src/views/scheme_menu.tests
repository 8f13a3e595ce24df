import test_tabs { css, open_tab }
import ../support/driving { labels, set_label, totals }

with test_tabs

// The example as JSON, with other names for Dallas and Denver, which come after Chicago.
fn with_trucks_named(dallas: Str, denver: Str) -> Text {
  json.encode(examples.december()).replace("Dallas", dallas).replace("Denver", denver)
}

test "a scheme that's downloaded opens in another browser" {
  tab = open_tab("/")
  tab.click("Edit Central")
  set_label(tab, 3, "60601")
  tab.click("Download")
  file = tab.downloads()[0]

  other = open_tab("/", browser: "laptop")
  other.add_file(file.name, "application/json", file.body)
  other.type(css(".masthead input[type=file]"), file.name)
  expect labels(other, "Central") == ["400–699", "690–799", "60601"]
}

test "a file that isn't a scheme changes nothing" {
  tab = open_tab("/")
  tab.add_file(
    "list.json",
    "application/json",
    `{"intake":1,"tables":[],"trucks":[],"volumes":[]}`.bytes,
  )
  tab.type(css(".masthead input[type=file]"), "list.json")
  expect tab.has_text(css(".toasts"), "That file isn't a sort scheme") and tab.is_disabled("Undo")
}

test "twins in a file or an older save are numbered, and nothing else changes" {
  (tab, twins) = (open_tab("/"), with_trucks_named("Chicago", "Chicago 2"))
  match each(none, some(test_tabs.TabStorageArea.unsent), some(:local)) {
    some(area) => {
      tab.store(area, "scheme", twins)
      tab.reload()
    }
    none => {
      tab.add_file("twins.json", "application/json", twins.bytes)
      tab.type(css(".masthead input[type=file]"), "twins.json")
    }
  }

  tab.click("Download")
  expect tab.downloads()[0].body.utf8_lossy() == with_trucks_named("Chicago 3", "Chicago 2")
}

test "starting over asks first if there's work to lose, and can be undone" {
  tab = open_tab("/")
  tab.click("Add a table")
  tab.click("New")
  tab.click("An empty floor")
  tab.click("Cancel")
  expect tab.count(css(".table-card")) == 6
  tab.click("New")
  tab.click("An empty floor")
  tab.click("Replace")
  expect totals(tab)[3] == "100,000 codes"
  tab.click("Undo")
  expect tab.count(css(".table-card")) == 6
}
