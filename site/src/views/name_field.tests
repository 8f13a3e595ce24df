import test_tabs { BrowserTab, css, open_tab, role }

with test_tabs

fn rename(tab: BrowserTab, place: Str, name: Str) {
  tab.press_in("Edit {place}", "enter")
  tab.type("Name", name)
  tab.press("enter")
}

test "a name that another of its kind has is refused, whatever its capitals and outer spaces" {
  tab = open_tab("/")
  rename(tab, "Dallas truck", " chicago ")
  expect tab.texts(role(:alert)) == ["The name “chicago” is taken by another truck."]
  expect tab.texts(css(".editor h2")) == ["Dallas truck"] and tab.value("Name") == " chicago "
  tab.press("escape")
  rename(tab, "West table", "EAST")
  expect tab.texts(role(:alert)) == ["The name “EAST” is taken by another table."]
  tab.click("Done")
  expect tab.has_text(css(".toasts"), "“EAST” wasn't saved.") and tab.is_disabled("Undo")
}

test "a name is refused if it only has a longer run of spaces than another" {
  tab = open_tab("/")
  rename(tab, "Dallas truck", "New  York")
  expect tab.has_text(role(:alert), "is taken by another truck.") and tab.is_disabled("Undo")
}

test "a table may have a truck's name, and a name's capitals may change" {
  tab = open_tab("/")
  rename(tab, "West table", "Chicago")
  expect tab.texts(css(".editor h2")) == ["Chicago table"]
  rename(tab, "Chicago truck", "CHICAGO")
  expect tab.texts(css(".editor h2")) == ["CHICAGO truck"] and tab.count(role(:alert)) == 0
}

test "an added table or truck gets a name that isn't taken" {
  tab = open_tab("/")
  rename(tab, "West table", "table 1")
  rename(tab, "Dallas truck", "DOCK 1")
  tab.click("Add a table")
  expect tab.value("Name") == "Table 2"
  tab.click("Add a truck")
  expect tab.value("Name") == "Dock 2"
}

test "two tabs can't give two trucks one name" {
  (first, second) = (open_tab("/"), open_tab("/"))
  first.click("Edit Dallas truck")
  first.type("Name", "Texas")
  rename(second, "Denver truck", "Texas")
  first.press("enter")
  expect first.texts(role(:alert)) == ["The name “Texas” is taken by another truck."]
  expect second.count("Edit Texas truck") == 1 and second.count("Edit Dallas truck") == 1
}
