import test_tabs { css, open_tab, role }
import ../rules/examples
import ../rules/scheme { Scheme, TableId }
import ../support/driving { labels, open_with, set_label, totals }
import ../support/samples

with test_tabs

test "the best suggestion says what it saves, and what to relabel" {
  tab = open_tab("/")
  tab.click("Suggestions (5)")
  expect tab.texts(css("article h3"))[..2]
    == ["New York direct from Intake", "Pacific direct from Intake"]
  best = "article:first-of-type"
  expect tab.texts(css("{best} p")) == ["070–149 · 6,000 parcels", "Saves 12,000 handlings a shift"]
  expect tab.texts(css("{best} dt")) == ["East", "Northeast"]
  expect tab.texts(css("{best} dd")) == ["11,800 → 5,800", "8,000 → 2,000"]
  expect tab.texts(css("{best} .danger")) == ["11,800"]
  expect tab.texts(css("{best} summary")) == ["4 bins to relabel"]
  expect tab.texts(css("{best} li")) == [
    "Intake, bin 1: 000–069, 150–399 to the East table",
    "Intake, bin 4: 070–149 to the New York truck",
    "East, bin 1: 000–069 to the Northeast table",
    "Northeast, bin 2: spare",
  ]
}

test "a load is marked just when it's over the table's capacity, before or after" {
  var scheme = examples.december()
  scheme.set_capacity(TableId(2), 5799)
  scheme.set_capacity(TableId(5), 8000)
  tab = open_with(scheme)
  tab.click("Suggestions (5)")
  expect tab.texts(css("article:first-of-type .danger")) == ["11,800", "5,800"]
}

test "a suggestion's mail can be followed along its present way" {
  tab = open_tab("/")
  tab.click("Suggestions (5)")
  tab.click("Follow Pacific mail")
  expect tab.texts(css(".tracker strong")) == ["89900: Intake → West → Pacific"]
}

test "applying a suggestion does what it said, once, and can be undone" {
  tab = open_tab("/")
  tab.click("Suggestions (5)")
  tab.double_click("Apply to New York")
  expect labels(tab, "Intake") == ["000–069, 150–399", "400–799", "800–999", "070–149"]
  expect totals(tab) == ["98,100 codes", "1,000 codes", "400 codes", "500 codes", "1.83× each"]
  expect tab.is_visible("44,000 handlings") and tab.count(css(".overloaded")) == 0
  tab.click("Undo")
  expect tab.is_visible("56,000 handlings")
}

test "applying a suggestion keeps another tab's change, and that tab then can't apply a rival" {
  (first, second) = (open_tab("/"), open_tab("/"))
  first.click("Suggestions (5)")
  second.click("Suggestions (5)")
  second.click("Edit West table")
  set_label(second, 2, "899-999")
  second.click("Done")
  first.click("Apply to Pacific")
  expect labels(second, "Intake") == ["000–399", "400–799", "800–898", "899–999"]
  expect totals(second)[..4] == ["98,600 codes", "1,000 codes", "400 codes", "0 codes"]
  expect second.is_visible("50,900 handlings")
  expect not second.texts(css("article h3")).has("Chicago direct from Intake")
}

test "a swap names the truck that loses its bin, and then nothing is left to suggest" {
  tab = open_tab("/")
  tab.click("Suggestions (5)")
  tab.click("Apply to New York")
  expect tab.texts(css("article h3")) == ["Boston direct from East"]
  expect tab.texts(css("article dd")) == ["2,000 → 1,400"]
  expect tab.texts(css(".swap")) == [
    "The table is full, so Washington (1,200 parcels) gives up its direct bin and is sorted at another table.",
  ]
  test_tabs.wait(1s)
  tab.click("Apply to Boston")
  expect tab.is_visible("43,400 handlings") and tab.is_visible("Suggestions (0)")
  expect tab.has_text(css(".suggestions"), "No direct bin was found")
}

test "a bin that's wired to a table isn't spare, even with no label, so no suggestion uses it" {
  tab = open_tab("/")
  tab.click("Edit Intake table")
  expect labels(tab, "Intake")[3] == "spare"
  tab.type("Wire of bin 4", "West table")
  tab.click("Done")
  expect labels(tab, "Intake")[3] == "no label"
  tab.click(role(:tab, "Workload"))
  expect tab.texts(css("tbody tr")).has("Intake 4 of 4 24,000 30,000 80%")

  tab.click("Suggestions (2)")
  best = "article:first-of-type"
  expect tab.texts(css("{best} h3")) == ["New York direct from East"]
  expect tab.texts(css("{best} .saving")) == ["Saves 4,800 handlings a shift"]
  expect tab.texts(css("{best} .swap")) == [
    "The table is full, so Washington (1,200 parcels) gives up its direct bin and is sorted at another table.",
  ]
}

test "without volumes, the page asks for some" {
  tab = open_with(Scheme())
  tab.click("Suggestions (0)")
  expect tab.has_text(css(".suggestions"), "add some expected volumes first")
}

test "a suggestion is offered once its table has the capacity for it" {
  tab = open_with(samples.with_north_at(2500))
  tab.click("Suggestions (1)")
  expect tab.texts(css("article h3")) == ["Boston direct from Intake"]
  tab.click("Edit North table")
  tab.type(role(:field, "Capacity"), "2,900")
  tab.click("Done")
  expect tab.texts(css("article h3")) == ["Boston direct from Intake", "Chicago direct from Intake"]
  expect tab.texts(css(".saving"))
    == ["Saves 1,000 handlings a shift", "Saves 100 handlings a shift"]
}

test "a card has just the mail that's outside an overlap, and applying it leaves the overlap" {
  tab = open_tab("/")
  tab.click("Suggestions (5)")
  third = "article:nth-of-type(3)"
  expect tab.texts(css("{third} h3")) == ["Chicago direct from Intake"]
  expect tab.texts(css("{third} p")) == ["400–689 · 3,800 parcels", "Saves 3,800 handlings a shift"]
  expect tab.texts(css("{third} dt")) == ["Central"]
  expect tab.texts(css("{third} dd")) == ["5,900 → 2,100"]
  tab.click("Apply to Chicago")
  expect labels(tab, "Intake") == ["000–399", "690–799", "800–999", "400–689"]
  expect labels(tab, "Central") == ["690–699", "690–799", "spare"]
  tab.click("Problems (4)")
  expect tab.texts(css(".problems [data-tone=overlap] b")) == ["690–699"]
}

test "an overlap holds back a suggestion until it's mended, and the page says that it may" {
  tab = open_with(samples.with_a_second_label("400-999"))
  tab.click("Suggestions (0)")
  expect tab.has_text(css(".suggestions"), "or move a code that has a problem")
  tab.click("Edit Intake table")
  set_label(tab, 2, "500-999")
  tab.click("Done")
  expect tab.texts(css("article h3")) == ["Chicago direct from East"]
  expect tab.texts(css(".saving")) == ["Saves 1,000 handlings a shift"]
}
