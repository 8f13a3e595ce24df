// What the diagram's cards and wires show. wiring.tests, touch.tests and zoom.tests have the rest.
import test_tabs { css, open_tab }
import ../rules/scheme { Scheme }
import ../support/driving { open_with }

with test_tabs

test "a table's card has its workload and its bins" {
  tab = open_tab("/")
  expect tab.texts(css(".table-card[data-name=Intake] .label"))
    == ["000–399", "400–799", "800–999", "spare"]
  expect tab.texts(css(".table-card .load:not(.percent)")) == [
    "24,000 of 30,000", "11,800 of 10,000", "5,900 of 8,000", "6,300 of 8,000", "8,000 of 10,000",
  ]
  expect tab.texts(css(".percent")) == ["80%", "118%", "74%", "79%", "80%"]
  expect tab.texts(css(".overloaded .name")) == ["East"]
}

test "a table's meter is filled by its share, and only a wire with mail has parcels on it" {
  tab = open_tab("/")
  expect tab.attribute(css("[data-name=West] .filled"), "width")?.starts_with("132.") == true
  expect tab.attribute(css("[data-name=East] .filled"), "width") == "168"
  tab.click("Edit Central")
  tab.type("Wire of bin 3", "Boston truck")
  expect tab.count(css(".wire")) == 14 and tab.count(css(".wire .parcels")) == 11
}

test "a truck's card has all that boards it, rightly or not" {
  tab = open_tab("/")
  expect tab.texts(css(".truck-card .load"))
    == ["1,800", "6,000", "1,200", "2,600", "3,900", "2,000", "1,200", "4,950"]
  expect tab.texts(css("[data-name=Atlanta] .serves")) == ["006–009, 270–399"]
}

test "a new truck's card says that it has no codes yet" {
  tab = open_with(Scheme())
  tab.click("Add a truck")
  expect tab.texts(css(".truck-card .name")) == ["Dock 1"]
  expect tab.texts(css(".truck-card .serves")) == ["no codes yet"]
}

test "each problem is marked where it happens" {
  tab = open_tab("/")
  expect tab.attribute(css(".wire:has([data-tone=looping])"), "data-from") == "Northeast 3"
  expect tab.attribute(css(".wire:has([data-tone=misdirected])"), "data-to") == "Denver"
  expect tab.texts(css(".strays .name")) == ["Denver"]
  expect tab.texts(css("[data-name=West] .leftovers")) == ["No bin for 995–999"]
  expect tab.texts(css(".overlaps .label")) == ["400–699", "690–799"]
}

test "a wire is as thick as its share of the mail" {
  tab = open_tab("/")
  expect tab.attribute(css(".wire[data-to='New York'] .belt"), "stroke-width") == "6"
}

test "a click on a bin goes to its label" {
  tab = open_tab("/")
  tab.click(css(".label", text: "899–994"))
  expect tab.is_focused("Label of bin 2") and tab.value("Label of bin 2") == "899–994"
}
