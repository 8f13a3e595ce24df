import test_tabs { css, open_tab, role }
import ../rules/codes { Range }
import ../rules/scheme { Scheme, Truck }
import ../support/driving { column, open_with }

with test_tabs

test "the ledger has every code once, and a row can be followed" {
  tab = open_tab("/")
  tab.click(role(:tab, "Every code"))
  expect column(tab, 1) == [
    "000–005", "006–009", "010–069", "070–149", "150–269", "270–399", "400–699", "700–799",
    "800–888", "889–898", "899–994", "995–999",
  ]
  expect column(tab, 4).sum(text => text.replace(",", "").to_int() else 0) == 100_000
  expect [2, 3, 4, 5].map(number => column(tab, number)[9])
    == ["Misdirected", "Intake → West → Denver", "1,000", "310"]
  tab.click("889–898")
  expect tab.value("Follow a code") == "88900" and tab.count(css(".wire.followed")) == 2
}

test "a ledger of several pages has every code once, and the ribbon has the same rows" {
  // The truck gets the odd codes from 99961 up, and serves all of those but the last.
  odd_codes = List.filled_by(20, i => Range { first: 99_961 + 2 * i, last: 99_961 + 2 * i })
  var scheme = Scheme()
  scheme.set_label(scheme.intake, 0, odd_codes)
  alaska = scheme.add_truck(Truck { name: "Alaska", serves: odd_codes[..19] })
  scheme.set_wire(scheme.intake, 0, :truck(alaska))

  tab = open_with(scheme)
  tab.click(role(:tab, "Every code"))
  var rows = tab.texts(css("tbody tr"))
  tab.click("Next page")
  rows += tab.texts(css("tbody tr"))

  var expected: List<Text> = ["00000–99960 Unassigned Intake 99,961 0"]
  for code in 99_961..99_999 by 2 {
    expected += ["{code} Delivered Intake → Alaska 1 0", "{code + 1} Unassigned Intake 1 0"]
  }

  expect rows == expected + ["99999 Misdirected Intake → Alaska 1 0"]
  expect ["delivered", "misdirected", "looping", "unassigned"].map(
    tone => tab.count(css(".run[data-tone={tone}]"))
  ) == [19, 1, 0, 20]
  expect tab.attribute(css(".run[data-tone=misdirected]"), "style")
    == "left: 99.999%; width: 0.001%;"
}
