// How large the diagram is when it opens, and when that starts over.
import json
import test_tabs { BrowserTab, css, open_tab }
import ../support/driving { is_inside, open_preview, open_with }
import ../support/samples

with test_tabs

// At full size, a card is 188 pixels wide.
fn shows_a_readable_intake(tab: BrowserTab) -> Bool {
  test_tabs.wait(1s)
  is_inside(tab, css(".intake"), ".floor")
    and is_inside(tab, css("[data-name=Intake] .bin:has([data-bin='2'])"), ".floor")
    and (tab.bounding_box(css("[data-name=Intake] .top")).width - 188.0).abs() < 4.0
}

fn shows_it_all(tab: BrowserTab) -> Bool {
  test_tabs.wait(1s)
  is_inside(tab, css("#diagram-bounds"), ".floor")
}

test "a floor with 24 trucks opens at full size, and a button still fits it all" {
  set_time_limit(120s)
  tab = open_with(samples.unwired([each(4, 40), 6, 6], 10_000, 24, n => n))
  tab.resize(1440, 900)
  expect shows_a_readable_intake(tab) and not shows_it_all(tab)
  tab.click("Show all")
  expect shows_it_all(tab)

  // An edit leaves a view that someone has chosen, and a plan starts over.
  tab.click("Add a truck")
  expect shows_it_all(tab)
  for _ in 0..3 { tab.click("Add a table") }
  for _ in 0..2 { tab.click("Add a bin") }
  open_preview(tab)
  tab.click("Apply")
  expect shows_a_readable_intake(tab)

  tab.click("New")
  tab.click("The December example")
  tab.click("Replace")
  expect shows_it_all(tab)
}

test "the plan for thirty tables and a hundred trucks can be read without zooming" {
  set_time_limit(120s)
  tab = open_with(samples.thirty_tables())
  tab.resize(1440, 900)
  open_preview(tab)
  expect tab.texts(css(".preview .handlings")) == ["338,350 → 909,194 handlings a shift"]
  expect tab.is_visible("5 tables aren't needed:") and tab.count(css(".preview tbody tr")) == 30
  tab.click("Apply")
  expect shows_a_readable_intake(tab) and is_inside(tab, css("[data-name=Intake] .top"), ".floor")
}

test "a large floor is readable on a phone and whole on paper, and the example is always whole" {
  set_time_limit(120s)
  tab = open_tab("/")
  tab.resize(390, 800)
  expect shows_it_all(tab)
  tab.store(:unsent, "scheme", json.encode(samples.unwired([4], 10_000, 24, n => n)))
  expect shows_a_readable_intake(tab)
  tab.set_printing(true)
  expect shows_it_all(tab)
}
