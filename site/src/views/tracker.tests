import test_tabs { BrowserTab, css, open_tab }

with test_tabs

fn story(tab: BrowserTab) -> List<Text> { tab.texts(css(".tracker p > *")) }

test "a code that's typed is followed to its truck" {
  tab = open_tab("/")
  tab.type("Follow a code", "10001")
  expect story(tab) == [
    "10001: Intake → East → Northeast → New York",
    "Leaves on the New York truck. Handled 3 times.",
  ]
  expect tab.texts(css(".bin.followed .label")) == ["000–399", "000–149", "070–149"]
  expect tab.count(css(".wire.followed")) == 3
  tab.click("Stop following")
  expect tab.count(css(".followed")) == 0 and tab.value("Follow a code") == ""
}

test "three digits follow their area's first code, which takes the upper bin of an overlap" {
  tab = open_tab("/")
  tab.type("Follow a code", "690")
  expect story(tab)
    == ["69000: Intake → Central → Chicago", "Leaves on the Chicago truck. Handled 2 times."]
}

test "half a code follows nothing" {
  tab = open_tab("/")
  tab.type("Follow a code", "1000")
  expect story(tab) == ["A code has five digits."] and tab.count(css(".followed")) == 0
}

test "the problems are listed with the most parcels first, and each can be followed" {
  tab = open_tab("/")
  expect tab.texts(css(".problems h3 span")) == ["Misdirected", "Looping", "Unassigned", "Overlap"]
  expect tab.texts(css(".problems b")) == ["889–898", "006–009", "995–999", "690–699"]
  expect tab.texts(css(".problems small"))
    == ["310 parcels", "200 parcels", "150 parcels", "100 parcels"]
  tab.click("Follow 006–009")
  expect story(tab) == [
    "00600: Intake → East → Northeast → East again",
    "Northeast sends it back to East, so it never leaves. Handled again and again.",
  ]
}

test "a click on the ribbon follows that run" {
  tab = open_tab("/")
  tab.click(css(".run[data-tone=unassigned]"))
  expect story(tab) == ["99500: Intake → West", "No bin at West has it. Handled 2 times."]
  expect tab.attribute(css(".pin"), "style") == "left: 99.5%;"
}
