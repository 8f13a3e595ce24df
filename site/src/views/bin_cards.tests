// test/printed_cards.py reads the cards on paper.
import test_tabs { css, open_tab, role }

with test_tabs

test "each labeled bin has a card, under a warning while there are problems" {
  tab = open_tab("/")
  tab.click(role(:tab, "Bin cards"))
  expect tab.count(css(".bin-card")) == 13
  northeast = ".cards[aria-label=Northeast]"
  expect tab.texts(css("{northeast} small"))
    == ["Northeast · Bin 1", "Northeast · Bin 2", "Northeast · Bin 3"]
  expect tab.texts(css("{northeast} li")) == ["000–005", "010–069", "070–149", "006–009"]
  expect tab.texts(css("{northeast} footer"))
    == ["To the Boston truck", "To the New York truck", "To the East table"]
  expect tab.is_visible("The scheme still has 4 problems, and so will these cards.")
}

test "an empty floor has no cards to print" {
  tab = open_tab("/")
  tab.click("New")
  tab.click("An empty floor")
  tab.click(role(:tab, "Bin cards"))
  expect tab.is_visible("Label a bin, and its card will be here.") and tab.is_disabled("Print")
}

test "a printout of the bin cards has every card, and none of the page around them" {
  tab = open_tab("/")
  tab.click(role(:tab, "Bin cards"))
  around = [css("h1"), css(".totals"), css("aside"), role(:tab, "Floor"), "Print"]
  expect around.all(it => tab.is_visible(it))
  tab.set_printing(true)
  expect not around.any(it => tab.is_visible(it))
  expect tab.texts(css(".bin-card")).size == 13

  // On the screen the cards scroll in a panel, which would cut a printout short.
  (last, sheet) =
    (tab.bounding_box(css(".cards:last-of-type")), tab.bounding_box(css("#workspace")))
  expect last.y + last.height <= sheet.y + sheet.height
}
