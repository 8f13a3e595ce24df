import test_tabs { css, open_tab, role }
import ./driving { open_with, totals }
import ./rules/scheme { Scheme }

with test_tabs

test "the totals account for every code and parcel" {
  tab = open_tab("/")
  expect tab.texts(css(".totals dt"))
    == ["Delivered", "Misdirected", "Looping", "Unassigned", "Handled"]
  expect totals(tab) == ["98,100 codes", "1,000 codes", "400 codes", "500 codes", "2.33× each"]
  expect tab.texts(css(".totals dd:not(.figure)"))
    == ["23,340 parcels", "310 parcels", "200 parcels", "150 parcels", "56,000 handlings"]
}

test "the ribbon shows each run of codes in its place" {
  tab = open_tab("/")
  expect tab.count(css(".run")) == 12
  misdirected = css(".run[data-tone=misdirected]")
  expect tab.attribute(misdirected, "data-tip")
    == "889–898: Boards the Denver truck. It's served by Pacific."
  expect tab.attribute(misdirected, "style") == "left: 88.9%; width: 1%;"

  // The tallest bar is 100–109, which has Manhattan.
  expect tab.attribute(css(".ribbon rect[height='100']"), "x") == "10"
}

test "an empty scheme has every code unassigned" {
  expect totals(open_with(Scheme()))
    == ["0 codes", "0 codes", "0 codes", "100,000 codes", "No parcels"]
}

test "every tab fits a phone" {
  tab = open_tab("/")
  tab.resize(390, 800)
  tab.click("Edit Central")
  for name in ["Floor", "Workload", "Volumes", "Every code", "Bin cards"] {
    tab.click(role(:tab, name))
    expect not tab.overflows_horizontally(css("html"))
  }
}

test "a label in the editor is clear of its field" {
  tab = open_tab("/")
  tab.click("Edit Central")
  expect tab.bounding_box(role(:field, "Name")).y > tab.bounding_box(css(".pair")).y + 12.0
}

test "nothing that's pressed or typed breaks the page" {
  set_time_limit(120s)
  open_tab("/").run_random_steps(120)
}
