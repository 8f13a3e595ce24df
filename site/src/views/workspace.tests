import test_tabs { BrowserTab, css, open_tab, role }
import ../rules/codes { Range }
import ../rules/examples
import ../rules/scheme { Scheme, TableId, Truck }
import ../support/driving { open_with }

with test_tabs

fn column(tab: BrowserTab, number: Int) -> List<Text> {
  tab.texts(css("tbody tr > :nth-child({number})"))
}

test "the workload has the most stretched table first" {
  tab = open_tab("/")
  tab.click(role(:tab, "Workload"))
  expect column(tab, 1) == ["East", "Intake", "Northeast", "West", "Central"]
  expect column(tab, 2) == ["3 of 3", "3 of 4", "3 of 3", "2 of 3", "2 of 3"]
  expect column(tab, 3) == ["11,800", "24,000", "8,000", "6,300", "5,900"]
  expect column(tab, 4) == ["10,000", "30,000", "10,000", "8,000", "8,000"]
  expect column(tab, 5) == ["118%, 1,800 too many", "80%", "80%", "79%", "74%"]
  expect tab.texts(css(".gauge.over")) == ["118%, 1,800 too many"]
  expect tab.texts(css(".handlings b")) == ["2 times", "3 times", "Endlessly"]
  expect tab.texts(css(".handlings span:not(.bar)"))
    == ["16,000 parcels", "7,800 parcels", "200 parcels"]
  expect tab.attribute(css(".handlings li:nth-child(2) i"), "style") == "width: 32.5%;"
  expect tab.attribute(css("tbody tr:nth-child(2) .bar i"), "style") == "width: 80%;"
}

test "a table is overloaded by one parcel too many, and not by just enough" {
  tab = open_tab("/")
  tab.click(role(:tab, "Workload"))
  tab.click("East")
  tab.type(role(:field, "Capacity"), "11,799")
  tab.press("enter")
  expect tab.texts(css(".gauge.over")) == ["101%, 1 too many"]
  tab.type(role(:field, "Capacity"), "11,800")
  tab.press("enter")
  expect column(tab, 5)[0] == "100%" and tab.count(css(".gauge.over")) == 0
}

test "a table that can handle nothing is shown as closed" {
  tab = open_tab("/")
  tab.click(role(:tab, "Workload"))
  tab.click("West")
  tab.type(role(:field, "Capacity"), "0")
  tab.press("enter")
  expect column(tab, 5).has("Closed, 6,300 too many")
}

test "the ledger has every code once, and a row can be followed" {
  tab = open_tab("/")
  tab.click(role(:tab, "Every code"))
  expect column(tab, 1) == [
    "000–005", "006–009", "010–069", "070–149", "150–269", "270–399", "400–699", "700–799",
    "800–888", "889–898", "899–994", "995–999",
  ]
  expect column(tab, 4).sum(text => text.replace(",", "").to_int() else 0) == 100_000
  expect [2, 3, 4, 5].map(number => column(tab, number)[9])
    == ["Misdirected", "Intake → West → Denver", "1,000", "310"]
  tab.click("889–898")
  expect tab.value("Follow a code") == "88900" and tab.count(css(".wire.followed")) == 2
}

test "a ledger of several pages has every code once, and the ribbon has the same rows" {
  // The truck gets the odd codes from 99961 up, and serves all of those but the last.
  odd_codes = List.filled_by(20, i => Range { first: 99_961 + 2 * i, last: 99_961 + 2 * i })
  var scheme = Scheme()
  scheme.set_label(scheme.intake, 0, odd_codes)
  alaska = scheme.add_truck(Truck { name: "Alaska", serves: odd_codes[..19] })
  scheme.set_wire(scheme.intake, 0, :truck(alaska))

  tab = open_with(scheme)
  tab.click(role(:tab, "Every code"))
  var rows = tab.texts(css("tbody tr"))
  tab.click("Next page")
  rows += tab.texts(css("tbody tr"))

  var expected: List<Text> = ["00000–99960 Unassigned Intake 99,961 0"]
  for code in 99_961..99_999 by 2 {
    expected += ["{code} Delivered Intake → Alaska 1 0", "{code + 1} Unassigned Intake 1 0"]
  }

  expect rows == expected + ["99999 Misdirected Intake → Alaska 1 0"]
  expect ["delivered", "misdirected", "looping", "unassigned"].map(
    tone => tab.count(css(".run[data-tone={tone}]"))
  ) == [19, 1, 0, 20]
  expect tab.attribute(css(".run[data-tone=misdirected]"), "style")
    == "left: 99.999%; width: 0.001%;"
}

test "each labeled bin has a card, under a warning while there are problems" {
  tab = open_tab("/")
  tab.click(role(:tab, "Bin cards"))
  expect tab.count(css(".bin-card")) == 13
  northeast = ".cards[aria-label=Northeast]"
  expect tab.texts(css("{northeast} small"))
    == ["Northeast · Bin 1", "Northeast · Bin 2", "Northeast · Bin 3"]
  expect tab.texts(css("{northeast} li")) == ["000–005", "010–069", "070–149", "006–009"]
  expect tab.texts(css("{northeast} footer"))
    == ["To the Boston truck", "To the New York truck", "To the East table"]
  expect tab.is_visible("The scheme still has 4 problems, and so will these cards.")
}

test "an empty floor has no cards to print" {
  tab = open_tab("/")
  tab.click("New")
  tab.click("An empty floor")
  tab.click(role(:tab, "Bin cards"))
  expect tab.is_visible("Label a bin, and its card will be here.") and tab.is_disabled("Print")
}

test "a closed table comes first in the workload if it gets any mail, and last if it doesn't" {
  var scheme = examples.december()
  scheme.set_capacity(TableId(3), 0)
  scheme.set_capacity(TableId(4), 1)
  scheme.set_capacity(scheme.add_table("Annex"), 0)
  tab = open_with(scheme)
  tab.click(role(:tab, "Workload"))
  expect column(tab, 1) == ["Central", "West", "East", "Intake", "Northeast", "Annex"]
}

test "a printout of the bin cards has every card, and none of the page around them" {
  tab = open_tab("/")
  tab.click(role(:tab, "Bin cards"))
  around = [css("h1"), css(".totals"), css("aside"), role(:tab, "Floor"), "Print"]
  expect around.all(it => tab.is_visible(it))
  tab.set_printing(true)
  expect not around.any(it => tab.is_visible(it))
  expect tab.texts(css(".bin-card")).size == 13

  // On the screen the cards scroll in a panel, which would cut a printout short.
  (last, sheet) =
    (tab.bounding_box(css(".cards:last-of-type")), tab.bounding_box(css("#workspace")))
  expect last.y + last.height <= sheet.y + sheet.height
}

test "a press on a table's row saves the capacity that's being typed, and opens that table" {
  tab = open_tab("/")
  tab.click(role(:tab, "Workload"))
  tab.click("East")
  tab.type(role(:field, "Capacity"), "99,000")
  before = tab.bounding_box("West")
  tab.click("West")
  expect tab.texts(css(".editor h2")) == ["West table"] and tab.bounding_box("West").y < before.y
  expect column(tab, 1) == ["Intake", "Northeast", "West", "Central", "East"]
  expect column(tab, 4)[4] == "99,000"
}
