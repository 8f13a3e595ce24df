// Wiring a bin in the diagram with the mouse, and when a wire in hand is dropped.
import json
import test_tabs { BrowserTab, css, open_tab }
import ../rules/examples
import ../rules/scheme { Scheme, TableId }
import ../support/driving { open_with, ring, totals, wired_to }

with test_tabs

fn start_dragging(tab: BrowserTab, over: Str) {
  tab.hover(ring("Northeast", 3))
  tab.pointer_down()
  tab.hover(over)
}

type Interruption = remove_bin | add_bin | undo | redo | other_tab

// Each way of changing East's bins, and then a step that leaves it with three again.
const there_and_back: List<List<Interruption>> = [
  [:remove_bin, :add_bin],
  [:add_bin, :remove_bin],
  [:remove_bin, :undo],
  [:undo, :redo],
  [:other_tab],
]

fn with_east_reversed() -> Scheme {
  var scheme = examples.december()
  for index, bin in examples.december().tables[TableId(2)].bins.reversed() {
    scheme.set_label(TableId(2), index, bin.label)
  }

  scheme
}

test "a wire is dragged from a bin to a truck" {
  tab = open_tab("/")
  start_dragging(tab, "Edit Atlanta truck")
  expect tab.count(css(".loose")) == 1 and tab.texts(css(".marked .name")) == ["Atlanta"]
  tab.pointer_up()
  expect wired_to(tab, "Northeast 3") == "Atlanta" and totals(tab)[2] == "0 codes"
  expect tab.count(css(".loose, .editor, .prompt")) == 0
}

test "a wire lands under the pointer when the diagram is zoomed in" {
  tab = open_tab("/")
  tab.click("Zoom in")
  test_tabs.wait(1s)
  tab.drag(ring("Central", 1), css("[data-name=Northeast] .bin:last-of-type"))
  expect wired_to(tab, "Central 1") == "Northeast"
}

test "a drag that ends nowhere, on its own table or after Escape changes nothing" {
  tab = open_tab("/")
  for over in [css(".intake"), "Edit Northeast table", css("h1")] {
    start_dragging(tab, over)
    tab.pointer_up()
  }

  start_dragging(tab, "Edit Atlanta truck")
  tab.press("escape")
  tab.pointer_up()
  expect tab.is_disabled("Undo") and tab.count(css(".loose, .editor, .prompt")) == 0
}

test "a label that has just been typed is kept when its bin is wired by dragging" {
  tab = open_tab("/")
  tab.click("Edit West table")
  tab.type("Label of bin 3", "995-999")
  tab.drag(ring("West", 3), "Edit Pacific truck")
  expect wired_to(tab, "West 3") == "Pacific" and totals(tab)[3] == "0 codes"
}

test "a wire in hand is dropped when its table is removed" {
  tab = open_tab("/")
  tab.click("Add a table")
  tab.click(ring("'Table 1'", 1))
  expect tab.count(css(".prompt")) == 1
  tab.click("Undo")
  expect tab.count(css(".prompt")) == 0
}

test "a wire that was dropped when its bin was renumbered doesn't come back on another bin" {
  tab = open_tab("/")
  tab.click("Edit East table")
  tab.click(ring("East", 2))
  tab.click("Remove bin 1")
  test_tabs.wait(1s)
  tab.click("Add a bin")
  tab.click("Edit Boston truck")
  expect wired_to(tab, "East 2") == "Atlanta"
}

test "a wire in hand isn't carried into another scheme" {
  tab = open_tab("/")
  tab.click(ring("Intake", 1))
  tab.click("New")
  tab.click("An empty floor")
  expect tab.count(css(".table-card")) == 1 and tab.count(css(".prompt")) == 0
}

test "whatever comes between, a wire is in hand only for the bin that it was picked up from" {
  set_time_limit(120s)
  tab = open_with(with_east_reversed())
  tab.click("New")
  tab.click("The December example")
  tab.click("Replace")
  tab.press_in("Edit East table", "enter")
  tab.click(css("[data-name=East] .ring[data-bin='3'] .outlet"))
  expect tab.count(css(".prompt")) == 1

  var is_in_hand = true
  for interruption in there_and_back[each(0..there_and_back.size)] {
    match interruption {
      :remove_bin => tab.press_in("Remove bin 1", "enter")
      :add_bin => tab.press_in("Add a bin", "enter")
      :undo => tab.press_in("Done", "ctrl+z")
      :redo => tab.press_in("Done", "ctrl+y")
      :other_tab => tab.store(:unsent, "scheme", json.encode(with_east_reversed()))
    }

    held = tab.texts(css(".bin:has(.held) .label"))
    expect held.is_empty() or (is_in_hand and held == ["270–399"])
    is_in_hand = not held.is_empty()
  }
}
