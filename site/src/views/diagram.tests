import json
import test_tabs { BrowserTab, css, open_tab }
import ../rules/examples
import ../rules/scheme { Scheme, TableId }
import ../support/driving { is_inside, open_preview, open_with, ring, totals }
import ../support/samples

with test_tabs

test "a table's card has its workload and its bins" {
  tab = open_tab("/")
  expect tab.texts(css(".table-card[data-name=Intake] .label"))
    == ["000–399", "400–799", "800–999", "spare"]
  expect tab.texts(css(".table-card .load:not(.percent)")) == [
    "24,000 of 30,000", "11,800 of 10,000", "5,900 of 8,000", "6,300 of 8,000", "8,000 of 10,000",
  ]
  expect tab.texts(css(".percent")) == ["80%", "118%", "74%", "79%", "80%"]
  expect tab.texts(css(".overloaded .name")) == ["East"]
}

test "a truck's card has all that boards it, rightly or not" {
  tab = open_tab("/")
  expect tab.texts(css(".truck-card .load"))
    == ["1,800", "6,000", "1,200", "2,600", "3,900", "2,000", "1,200", "4,950"]
  expect tab.texts(css("[data-name=Atlanta] .serves")) == ["006–009, 270–399"]
}

test "a new truck's card says that it has no codes yet" {
  tab = open_with(Scheme())
  tab.click("Add a truck")
  expect tab.texts(css(".truck-card .name")) == ["Dock 1"]
  expect tab.texts(css(".truck-card .serves")) == ["no codes yet"]
}

test "each problem is marked where it happens" {
  tab = open_tab("/")
  expect tab.attribute(css(".wire:has([data-tone=looping])"), "data-from") == "Northeast 3"
  expect tab.attribute(css(".wire:has([data-tone=misdirected])"), "data-to") == "Denver"
  expect tab.texts(css(".strays .name")) == ["Denver"]
  expect tab.texts(css("[data-name=West] .leftovers")) == ["No bin for 995–999"]
  expect tab.texts(css(".overlaps .label")) == ["400–699", "690–799"]
}

test "a wire is as thick as its share of the mail" {
  tab = open_tab("/")
  expect tab.attribute(css(".wire[data-to='New York'] .belt"), "stroke-width") == "6"
}

fn wired_to(tab: BrowserTab, bin: Str) -> Text? {
  tab.attribute(css(".wire[data-from='{bin}']"), "data-to")
}

fn start_dragging(tab: BrowserTab, over: Str) {
  tab.hover(ring("Northeast", 3))
  tab.pointer_down()
  tab.hover(over)
}

test "a wire is dragged from a bin to a truck" {
  tab = open_tab("/")
  start_dragging(tab, "Edit Atlanta truck")
  expect tab.count(css(".loose")) == 1 and tab.texts(css(".marked .name")) == ["Atlanta"]
  tab.pointer_up()
  expect wired_to(tab, "Northeast 3") == "Atlanta" and totals(tab)[2] == "0 codes"
  expect tab.count(css(".loose, .editor, .prompt")) == 0
}

test "a wire lands under the pointer when the diagram is zoomed in" {
  tab = open_tab("/")
  tab.click("Zoom in")
  test_tabs.wait(1s)
  tab.drag(ring("Central", 1), css("[data-name=Northeast] .bin:last-of-type"))
  expect wired_to(tab, "Central 1") == "Northeast"
}

test "a drag that ends nowhere, on its own table or after Escape changes nothing" {
  tab = open_tab("/")
  for over in [css(".intake"), "Edit Northeast table", css("h1")] {
    start_dragging(tab, over)
    tab.pointer_up()
  }

  start_dragging(tab, "Edit Atlanta truck")
  tab.press("escape")
  tab.pointer_up()
  expect tab.is_disabled("Undo") and tab.count(css(".loose, .editor, .prompt")) == 0
}

fn open_with_touch(width: Int, height: Int) -> BrowserTab {
  tab = test_tabs.open_blank_tab()
  tab.add_touch_screen()
  tab.resize(width, height)
  tab.visit("/")
  tab
}

// In the page's own pixels, which stay the same as it scrolls.
fn middle_of(tab: BrowserTab, target: Str) -> (F64, F64) {
  (box, page) = (tab.bounding_box(target), tab.bounding_box(css(".app")))
  (box.x + box.width / 2.0 - page.x, box.y + box.height / 2.0 - page.y)
}

fn slide_finger(tab: BrowserTab, from: (F64, F64), to: (F64, F64)) {
  tab.finger_down(css(".app"), from.0, from.1)
  tab.finger_move(css(".app"), to.0, to.1)
  tab.finger_up()
}

fn drag_finger(tab: BrowserTab, from: Str, to: Str) {
  slide_finger(tab, middle_of(tab, from), middle_of(tab, to))
}

test "a finger drags a wire, and the page stays where it is" {
  set_time_limit(120s)
  (width, height) = each((1180, 820), (390, 844))
  tab = open_with_touch(width, height)
  before = tab.bounding_box(css(".floor"))
  drag_finger(tab, ring("West", 3), "Edit Pacific truck")
  expect wired_to(tab, "West 3") == "Pacific"
  drag_finger(tab, ring("Northeast", 3), "Edit Atlanta truck")
  expect totals(tab)[0] == "98,500 codes" and totals(tab)[2] == "0 codes"
  expect tab.bounding_box(css(".floor")) == before
}

// The middles of the matches that show in the diagram's frame, clear of its buttons.
fn middles_in_view(tab: BrowserTab, target: Str) -> List<(F64, F64)> {
  (floor, page) = (tab.bounding_box(css(".floor")), tab.bounding_box(css(".app")))
  tab.bounding_boxes(target)
    .map(box => (box.x + box.width / 2.0, box.y + box.height / 2.0))
    .filter(
      ((x, y)) => 5.0 < x - floor.x < floor.width - 5.0 and 5.0 < y - floor.y < floor.height - 60.0
    )
    .map(((x, y)) => (x - page.x, y - page.y))
}

test "at any zoom and in any direction, a finger wires just as the mouse does" {
  set_time_limit(240s)
  (width, height) = each((1180, 820), (390, 844))
  tab = open_with_touch(width, height)
  if each(false, true) { tab.click("Zoom in") }
  test_tabs.wait(1s)
  (rings, cards) = (middles_in_view(tab, css(".ring")), middles_in_view(tab, css("#diagram .name")))
  before = tab.bounding_box(css(".floor"))

  var wired = 0
  for i, from in rings {
    to = cards[i * 5 % cards.size]
    slide_finger(tab, from, to)
    expect tab.bounding_box(css(".floor")) == before
    by_finger = take_back(tab)

    tab.point_at(css(".app"), from.0, from.1)
    tab.pointer_down()
    tab.point_at(css(".app"), to.0, to.1)
    tab.pointer_up()
    expect take_back(tab) == by_finger
    if by_finger.0 is not none { wired += 1 }
  }

  expect wired >= 2
}

// Undoes the change, if there was one. Returns the scheme that it had made, and the diagram's
// place.
fn take_back(tab: BrowserTab) -> (Text?, test_tabs.BoundingBox) {
  test_tabs.wait(1s)
  place = tab.bounding_box(css("#diagram"))
  if tab.is_disabled("Undo") { return (none, place) }
  changed = tab.stored(:unsent, "scheme")
  tab.press("ctrl+z")
  test_tabs.wait(1s)
  (changed, place)
}

test "a swipe that doesn't start on a ring scrolls the page, even with a wire in hand" {
  tab = open_with_touch(390, 844)
  if each(false, true) { tab.tap(ring("West", 3)) }
  (x, y) = middle_of(tab, css("[data-name=East] .name"))
  slide_finger(tab, (x, y), (x, y - 200.0))
  expect tab.bounding_box(css(".app")).y < -50.0 and tab.is_disabled("Undo")
}

test "a wire can be plugged in with two taps" {
  tab = open_with_touch(1280, 800)
  tab.tap(ring("West", 3))
  expect tab.has_text(css(".prompt"), "Click a table or a truck for bin 3.")
  tab.tap("Edit Pacific truck")
  expect wired_to(tab, "West 3") == "Pacific" and tab.count(css(".editor, .prompt")) == 0
}

test "a wire in hand is dropped when its table is removed" {
  tab = open_tab("/")
  tab.click("Add a table")
  tab.click(ring("'Table 1'", 1))
  expect tab.count(css(".prompt")) == 1
  tab.click("Undo")
  expect tab.count(css(".prompt")) == 0
}

test "a click on a bin goes to its label" {
  tab = open_tab("/")
  tab.click(css(".label", text: "899–994"))
  expect tab.is_focused("Label of bin 2") and tab.value("Label of bin 2") == "899–994"
}

test "a table's meter is filled by its share, and only a wire with mail has parcels on it" {
  tab = open_tab("/")
  expect tab.attribute(css("[data-name=West] .filled"), "width")?.starts_with("132.") == true
  expect tab.attribute(css("[data-name=East] .filled"), "width") == "168"
  tab.click("Edit Central")
  tab.type("Wire of bin 3", "Boston truck")
  expect tab.count(css(".wire")) == 14 and tab.count(css(".wire .parcels")) == 11
}

test "a label that has just been typed is kept when its bin is wired by dragging" {
  tab = open_tab("/")
  tab.click("Edit West table")
  tab.type("Label of bin 3", "995-999")
  if each(false, true) {
    drag_finger(tab, ring("West", 3), "Edit Pacific truck")
  } else {
    tab.drag(ring("West", 3), "Edit Pacific truck")
  }

  expect wired_to(tab, "West 3") == "Pacific" and totals(tab)[3] == "0 codes"
}

test "a wire that was dropped when its bin was renumbered doesn't come back on another bin" {
  tab = open_tab("/")
  tab.click("Edit East table")
  tab.click(ring("East", 2))
  tab.click("Remove bin 1")
  test_tabs.wait(1s)
  tab.click("Add a bin")
  tab.click("Edit Boston truck")
  expect wired_to(tab, "East 2") == "Atlanta"
}

test "a wire in hand isn't carried into another scheme" {
  tab = open_tab("/")
  tab.click(ring("Intake", 1))
  tab.click("New")
  tab.click("An empty floor")
  expect tab.count(css(".table-card")) == 1 and tab.count(css(".prompt")) == 0
}

type Interruption = remove_bin | add_bin | undo | redo | other_tab

// Each way of changing East's bins, and then a step that leaves it with three again.
const there_and_back: List<List<Interruption>> = [
  [:remove_bin, :add_bin],
  [:add_bin, :remove_bin],
  [:remove_bin, :undo],
  [:undo, :redo],
  [:other_tab],
]

fn with_east_reversed() -> Scheme {
  var scheme = examples.december()
  for index, bin in examples.december().tables[TableId(2)].bins.reversed() {
    scheme.set_label(TableId(2), index, bin.label)
  }

  scheme
}

test "whatever comes between, a wire is in hand only for the bin that it was picked up from" {
  set_time_limit(120s)
  tab = open_with(with_east_reversed())
  tab.click("New")
  tab.click("The December example")
  tab.click("Replace")
  tab.press_in("Edit East table", "enter")
  tab.click(css("[data-name=East] .ring[data-bin='3'] .outlet"))
  expect tab.count(css(".prompt")) == 1

  var is_in_hand = true
  for interruption in there_and_back[each(0..there_and_back.size)] {
    match interruption {
      :remove_bin => tab.press_in("Remove bin 1", "enter")
      :add_bin => tab.press_in("Add a bin", "enter")
      :undo => tab.press_in("Done", "ctrl+z")
      :redo => tab.press_in("Done", "ctrl+y")
      :other_tab => tab.store(:unsent, "scheme", json.encode(with_east_reversed()))
    }

    held = tab.texts(css(".bin:has(.held) .label"))
    expect held.is_empty() or (is_in_hand and held == ["270–399"])
    is_in_hand = not held.is_empty()
  }
}

// At full size, a card is 188 pixels wide.
fn shows_a_readable_intake(tab: BrowserTab) -> Bool {
  test_tabs.wait(1s)
  is_inside(tab, css(".intake"), ".floor")
    and is_inside(tab, css("[data-name=Intake] .bin:has([data-bin='2'])"), ".floor")
    and (tab.bounding_box(css("[data-name=Intake] .top")).width - 188.0).abs() < 4.0
}

fn shows_it_all(tab: BrowserTab) -> Bool {
  test_tabs.wait(1s)
  is_inside(tab, css("#diagram-bounds"), ".floor")
}

test "a floor with 24 trucks opens at full size, and a button still fits it all" {
  set_time_limit(120s)
  tab = open_with(samples.unwired([each(4, 40), 6, 6], 10_000, 24, n => n))
  tab.resize(1440, 900)
  expect shows_a_readable_intake(tab) and not shows_it_all(tab)
  tab.click("Show all")
  expect shows_it_all(tab)

  // An edit leaves a view that someone has chosen, and a plan starts over.
  tab.click("Add a truck")
  expect shows_it_all(tab)
  for _ in 0..3 { tab.click("Add a table") }
  for _ in 0..2 { tab.click("Add a bin") }
  open_preview(tab)
  tab.click("Apply")
  expect shows_a_readable_intake(tab)

  tab.click("New")
  tab.click("The December example")
  tab.click("Replace")
  expect shows_it_all(tab)
}

test "the plan for thirty tables and a hundred trucks can be read without zooming" {
  set_time_limit(120s)
  tab = open_with(samples.thirty_tables())
  tab.resize(1440, 900)
  open_preview(tab)
  expect tab.texts(css(".preview .handlings")) == ["338,350 → 909,194 handlings a shift"]
  expect tab.is_visible("5 tables aren't needed:") and tab.count(css(".preview tbody tr")) == 30
  tab.click("Apply")
  expect shows_a_readable_intake(tab) and is_inside(tab, css("[data-name=Intake] .top"), ".floor")
}

test "a large floor is readable on a phone and whole on paper, and the example is always whole" {
  set_time_limit(120s)
  tab = open_tab("/")
  tab.resize(390, 800)
  expect shows_it_all(tab)
  tab.store(:unsent, "scheme", json.encode(samples.unwired([4], 10_000, 24, n => n)))
  expect shows_a_readable_intake(tab)
  tab.set_printing(true)
  expect shows_it_all(tab)
}
