import test_tabs { css, open_tab }

with test_tabs

test "a table's card has its workload and its bins" {
  tab = open_tab("/")
  expect tab.texts(css(".table-card[data-name=Intake] .label"))
    == ["000–399", "400–799", "800–999", "spare"]
  expect tab.texts(css(".table-card .load:not(.percent)")) == [
    "24,000 of 30,000", "11,800 of 10,000", "5,900 of 8,000", "6,300 of 8,000", "8,000 of 10,000",
  ]
  expect tab.texts(css(".percent")) == ["80%", "118%", "74%", "79%", "80%"]
  expect tab.texts(css(".overloaded .name")) == ["East"]
}

test "a truck's card has all that boards it, rightly or not" {
  tab = open_tab("/")
  expect tab.texts(css(".truck-card .load"))
    == ["1,800", "6,000", "1,200", "2,600", "3,900", "2,000", "1,200", "4,950"]
}

test "each problem is marked where it happens" {
  tab = open_tab("/")
  expect tab.attribute(css(".wire:has([data-tone=looping])"), "data-from") == "Northeast 3"
  expect tab.attribute(css(".wire:has([data-tone=misdirected])"), "data-to") == "Denver"
  expect tab.texts(css(".strays .name")) == ["Denver"]
  expect tab.texts(css("[data-name=West] .leftovers")) == ["No bin for 995–999"]
  expect tab.texts(css(".overlaps .label")) == ["400–699", "690–799"]
}

test "a wire is as thick as its share of the mail" {
  tab = open_tab("/")
  expect tab.attribute(css(".wire[data-to='New York'] .belt"), "stroke-width") == "6"
}
