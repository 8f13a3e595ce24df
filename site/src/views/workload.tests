import test_tabs { css, open_tab, role }
import ../rules/examples
import ../support/driving { column, open_with }

with test_tabs

test "the workload has the most stretched table first" {
  tab = open_tab("/")
  tab.click(role(:tab, "Workload"))
  expect column(tab, 1) == ["East", "Intake", "Northeast", "West", "Central"]
  expect column(tab, 2) == ["3 of 3", "3 of 4", "3 of 3", "2 of 3", "2 of 3"]
  expect column(tab, 3) == ["11,800", "24,000", "8,000", "6,300", "5,900"]
  expect column(tab, 4) == ["10,000", "30,000", "10,000", "8,000", "8,000"]
  expect column(tab, 5) == ["118%, 1,800 too many", "80%", "80%", "79%", "74%"]
  expect tab.texts(css(".gauge.over")) == ["118%, 1,800 too many"]
  expect tab.texts(css(".handlings b")) == ["2 times", "3 times", "Endlessly"]
  expect tab.texts(css(".handlings span:not(.bar)"))
    == ["16,000 parcels", "7,800 parcels", "200 parcels"]
  expect tab.attribute(css(".handlings li:nth-child(2) i"), "style") == "width: 32.5%;"
  expect tab.attribute(css("tbody tr:nth-child(2) .bar i"), "style") == "width: 80%;"
}

test "a table is overloaded by one parcel too many, and not by just enough" {
  tab = open_tab("/")
  tab.click(role(:tab, "Workload"))
  tab.click("East")
  tab.type(role(:field, "Capacity"), "11,799")
  tab.press("enter")
  expect tab.texts(css(".gauge.over")) == ["101%, 1 too many"]
  tab.type(role(:field, "Capacity"), "11,800")
  tab.press("enter")
  expect column(tab, 5)[0] == "100%" and tab.count(css(".gauge.over")) == 0
}

test "a table that can handle nothing is shown as closed" {
  tab = open_tab("/")
  tab.click(role(:tab, "Workload"))
  tab.click("West")
  tab.type(role(:field, "Capacity"), "0")
  tab.press("enter")
  expect column(tab, 5).has("Closed, 6,300 too many")
}

test "a closed table comes first in the workload if it gets any mail, and last if it doesn't" {
  var scheme = examples.december()
  scheme.set_capacity(TableId(3), 0)
  scheme.set_capacity(TableId(4), 1)
  scheme.set_capacity(scheme.add_table("Annex"), 0)
  tab = open_with(scheme)
  tab.click(role(:tab, "Workload"))
  expect column(tab, 1) == ["Central", "West", "East", "Intake", "Northeast", "Annex"]
}
