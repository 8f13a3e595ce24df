import json
import test_tabs { BrowserTab, css, open_tab, role }
import ../rules/codes { Range }
import ../rules/examples
import ../rules/scheme { Scheme, TableId }
import ../support/driving { is_inside, labels, open_preview, open_with, saved, set_label, totals }
import ../support/samples

with test_tabs

const nothing_better =
  "Nothing better than today's scheme was found, and it has no mistakes that a plan could mend."

fn texts(tab: BrowserTab, selector: Str) -> List<Text> { tab.texts(css(".preview {selector}")) }

fn reason(tab: BrowserTab) -> Text {
  expect not tab.is_visible("Apply")
  texts(tab, ".reason")[0]
}

// The window, the dialog, its middle or its table could each be what scrolls.
fn expect_no_sideways_scroll(tab: BrowserTab) {
  for box in ["html", ".preview", ".preview .body", ".preview .data-table"] {
    expect not tab.overflows_horizontally(css(box))
  }
}

test "December's plan is previewed, applied, and taken back by one Undo" {
  set_time_limit(120s)
  tab = open_tab("/")
  open_preview(tab)
  expect texts(tab, ".handlings") == ["56,000 → 36,580 handlings a shift"]
  expect texts(tab, ".left-out") == ["2 tables aren't needed: Central, West"]
  expect texts(tab, "tbody td").chunks(4).map(row => row.join(" ")) == [
    "Intake 30,000 24,000 24,000", "East 10,000 11,800 8,690", "Central 8,000 5,900 0",
    "West 8,000 6,300 0", "Northeast 10,000 8,000 3,890",
  ]
  expect texts(tab, ".danger") == ["11,800"] and texts(tab, ".alert").is_empty()
  expect texts(tab, "h3")[1] == "14 bins to relabel" and texts(tab, ".steps li").size == 14
  expect texts(tab, ".steps li")[..2] == [
    "Intake, bin 1: 000–069, 150–399, 700–888 to the East table",
    "Intake, bin 2: 070–149 to the New York truck",
  ]
  expect texts(tab, ".steps li").has("West, bin 2: spare") and saved(tab) is none

  tab.click("Apply")
  expect totals(tab)[..4] == ["100,000 codes", "0 codes", "0 codes", "0 codes"]
  expect tab.is_visible("36,580 handlings") and tab.count(css(".preview")) == 0
  expect tab.is_visible("Problems (0)") and tab.is_visible("Suggestions (0)")
  expect labels(tab, "Intake") == ["000–069, 150–399", "700–888", "070–149", "400–699", "889–999"]

  open_preview(tab)
  expect reason(tab) == nothing_better
  tab.click("Close")
  tab.click("Undo")
  expect saved(tab) == examples.december() and tab.is_disabled("Undo")
}

test "the preview, the diagram, the editor, the cards and a download have the shorter labels" {
  set_time_limit(120s)
  tab = open_tab("/")
  open_preview(tab)
  for step in [
    "East, bin 1: 000–005, 010–269, 800–888 to the Northeast table",
    "East, bin 3: 006–009, 270–399 to the Atlanta truck",
    "Northeast, bin 1: 000–069 to the Boston truck",
  ] {
    expect texts(tab, ".steps li").has(step)
  }

  tab.click("Apply")
  expect labels(tab, "Northeast")[0] == "000–069"
  tab.type("Follow a code", "00601")
  expect tab.texts(css(".tracker strong")) == ["00601: Intake → East → Atlanta"]
  tab.press_in("Edit Northeast table", "enter")
  expect tab.value("Label of bin 1") == "000–069"
  tab.click(role(:tab, "Bin cards"))
  expect tab.texts(css(".cards[aria-label=Northeast] .bin-card:first-child li")) == ["000–069"]
  tab.click("Download")
  downloaded = json.decode<Scheme>(tab.downloads()[0].text())
  expect downloaded.tables[TableId(5)].bins[0].label == [Range { first: 0, last: 6999 }]
  expect downloaded == saved(tab)
}

test "a typed label keeps its ranges, and no plan is offered just to shorten it" {
  set_time_limit(120s)
  tab = open_tab("/")
  open_preview(tab)
  tab.click("Apply")
  tab.press_in("Edit Northeast table", "enter")
  set_label(tab, 1, "000-005, 010-069")
  expect labels(tab, "Northeast")[0] == "000–005, 010–069"
  open_preview(tab)
  expect reason(tab) == nothing_better
}

test "the preview still lists a code that's on a label, but that no truck serves" {
  tab = open_with(
    samples.two_tables(
      ["300-399", "200-212", "214-268"],
      [("300-399", 2000), ("200-212", 300), ("214-268", 200)],
    )
  )
  open_preview(tab)
  expect texts(tab, ".steps li")[0] == "Intake, bin 1: 200–268 to the Side table"
  expect texts(tab, ".left-out")
    == ["No truck serves these codes: 000–199, 213, 269–299, 400–999 (0 parcels)"]
  tab.click("Apply")
  expect tab.texts(css(".problems p"))
    == ["000–199, 269–299, 400–999 No bin at Intake has it.", "213 No bin at Side has it."]
  open_preview(tab)
  expect reason(tab) == nothing_better
}

test "a plan that overloads says by how much, and can still be applied" {
  tab = open_with(samples.december_at(5000))
  open_preview(tab)
  expect texts(tab, ".alert")
    == ["2 tables would be over capacity, by 2,590 parcels in all: East by 800, Central by 1,790."]
  tab.click("Apply")
  expect tab.is_visible("36,590 handlings") and tab.count(css(".overloaded")) == 2
}

test "the intake's overload is warned of" {
  var scheme = examples.december()
  scheme.set_capacity(scheme.intake, 23_999)
  tab = open_with(scheme)
  open_preview(tab)
  expect texts(tab, ".alert") == ["Intake would be over capacity, by 1 parcel."]
}

test "a large floor that's short of capacity is still planned" {
  set_time_limit(120s)
  tab = open_with(samples.thirty_tables(capacity: 68_000))
  open_preview(tab)
  expect texts(tab, ".alert") == ["Intake would be over capacity, by 270,350 parcels."]
}

test "the preview says why there's no plan" {
  var binless = samples.december_with_just_east()
  for _ in 0..4 { binless.remove_bin(binless.intake, 0) }
  (scheme, expected) = each(
    (Scheme(), "No truck serves any code yet. Add a truck, and give it the codes that it serves."),
    (
      samples.december_with_just_east(),
      "The bins are too few to give each truck one. 2 more bins are needed, at Intake or any table that already has bins.",
    ),
    (binless, "The bins are too few to give each truck one. 6 more bins are needed, at Intake."),
  )
  tab = open_with(scheme)
  open_preview(tab)
  expect reason(tab) == expected
}

test "a floor that lacks one bin is planned once that's added" {
  tab = open_with(
    samples.scheme_of(
      [("North", "000-299"), ("Middle", "300-599"), ("South", "600-999")],
      [("Intake", [("", ""), ("", "")]), ("Annex", [("", "")])],
      [("000-999", 1000)],
    )
  )
  open_preview(tab)
  expect reason(tab)
    == "The bins are too few to give each truck one. 1 more bin is needed, at Intake or any table that already has bins."
  tab.click("Close")
  tab.press_in("Edit Intake table", "enter")
  tab.click("Add a bin")
  open_preview(tab)
  expect texts(tab, ".handlings") == ["1,000 → 1,000 handlings a shift"]
  expect texts(tab, ".left-out") == ["1 table isn't needed: Annex"]
  expect texts(tab, "h3")[1] == "3 bins to relabel"
}

test "the preview lists the trucks with no codes, and the codes with no truck" {
  tab = open_with(samples.with_a_hub())
  open_preview(tab)
  expect texts(tab, ".left-out")
    == ["1 truck gets no codes: Relief", "No truck serves these codes: 900–999 (100 parcels)"]
  tab.click("Apply")
  expect tab.texts(css(".problems p")) == ["900–999 No bin at Intake has it."]
  open_preview(tab)
  expect reason(tab) == nothing_better
}

test "closing the preview changes nothing" {
  tab = open_tab("/")
  open_preview(tab)
  if each(true, false) { tab.click("Close") } else { tab.press("escape") }
  expect tab.count(css(".preview")) == 0 and tab.is_disabled("Undo") and saved(tab) is none
}

test "the page's shortcuts don't reach behind the preview" {
  tab = open_tab("/")
  tab.click("Add a table")
  open_preview(tab)
  tab.press("ctrl+z")
  expect tab.is_visible("Apply") and tab.count(css(".table-card")) == 6
  tab.press("escape")
  expect tab.count(css(".preview")) == 0 and tab.count(css(".editor")) == 1
}

test "a plan can't be applied once another tab has changed the scheme" {
  set_time_limit(120s)
  (first, second) = (open_tab("/"), open_tab("/"))
  open_preview(first)
  second.click(role(:tab, "Volumes"))
  second.type("Parcels for 100–102", "100")
  second.press("enter")
  expect reason(first) == "The scheme has changed since this was worked out, so it's out of date."

  first.click("Plan again")
  expect test_tabs.becomes_true(10s, () => first.is_visible("Apply"))
  first.click("Apply")
  expect saved(first)?.volumes[3].parcels == 100 and totals(second)[0] == "100,000 codes"

  first.press_in("Edit Intake table", "enter")
  first.type(role(:field, "Capacity"), "1,000")
  first.click("Done")
  expect first.is_visible("Problems (0)") and first.count(css(".all-clear")) == 0
  expect first.texts(css(".overloads .alert")) == ["Intake is overloaded, by 19,500 parcels."]
}

test "a field that has just been typed in is part of the plan" {
  tab = open_tab("/")
  tab.press_in("Edit Intake table", "enter")
  tab.type(role(:field, "Capacity"), "1,000")
  open_preview(tab)
  expect texts(tab, ".alert") == ["Intake would be over capacity, by 23,000 parcels."]
}

test "a double click opens the preview once, and applies it once" {
  tab = open_tab("/")
  tab.resize(1440, 900)

  // Asking for a size moves the test to Chromium, where the second click lands on the dialog.
  expect tab.bounding_box("Plan the floor").width > 0.0
  tab.double_click("Plan the floor")
  expect test_tabs.becomes_true(10s, () => tab.is_visible("Apply"))
  test_tabs.wait(1s)
  tab.double_click("Apply")
  expect tab.is_visible("36,580 handlings") and tab.count(css(".preview, .editor")) == 0
  test_tabs.wait(1s)
  tab.click("Undo")
  expect tab.is_visible("56,000 handlings") and tab.is_disabled("Undo")
}

test "the preview fits a phone, with every column in sight" {
  tab = open_tab("/")
  tab.resize(390, 800)
  open_preview(tab)
  (last, body) = (
    tab.bounding_box(css(".preview tbody tr:first-child td:last-child")),
    tab.bounding_box(css(".preview .body")),
  )
  expect last.x + last.width - 1.0 <= body.x + body.width <= 390.0
  expect tab.bounding_box("Apply").y < 780.0
  expect_no_sideways_scroll(tab)
}

test "December's preview has its whole last column, and doesn't scroll sideways" {
  set_time_limit(120s)
  (width, height) = each((1440, 900), (1180, 820))
  tab = open_tab("/")
  tab.resize(width, height)
  open_preview(tab)
  expect texts(tab, ".handlings") == ["56,000 → 36,580 handlings a shift"]
  expect is_inside(tab, css(".preview table"), ".preview .body")
  expect_no_sideways_scroll(tab)
}

test "a long preview scrolls down but not sideways, with its buttons in sight" {
  set_time_limit(120s)
  (width, height) = each((1440, 900), (1180, 820))
  tab = open_with(samples.thirty_tables())
  tab.resize(width, height)
  open_preview(tab)
  (load, last_step) =
    (css(".preview tbody tr:first-child td:last-child"), css(".preview .steps li:last-child"))
  expect tab.texts(load) == ["338,350"] and is_inside(tab, load, ".preview .body")
  expect not tab.overflows_horizontally(load)
  expect not is_inside(tab, last_step, ".preview .body")
  expect_no_sideways_scroll(tab)

  tab.scroll_by(css(".preview .body"), 0.0, 100_000.0)
  expect test_tabs.becomes_true(10s, () => is_inside(tab, last_step, ".preview .body"))
  expect ["Close", "Apply"].all(button => is_inside(tab, button, ".preview"))
  expect is_inside(tab, css(".preview"), "html")
}
