// Wiring a bin in the diagram with a finger, and the swipes that are left to the browser.
import test_tabs { BrowserTab, css, open_tab }
import ../support/driving { ring, totals, wired_to }

with test_tabs

fn open_with_touch(width: Int, height: Int) -> BrowserTab {
  tab = test_tabs.open_blank_tab()
  tab.add_touch_screen()
  tab.resize(width, height)
  tab.visit("/")
  tab
}

// In the page's own pixels, which stay the same as it scrolls.
fn middle_of(tab: BrowserTab, target: Str) -> (F64, F64) {
  (box, page) = (tab.bounding_box(target), tab.bounding_box(css(".app")))
  (box.x + box.width / 2.0 - page.x, box.y + box.height / 2.0 - page.y)
}

// The middles of the matches that show in the diagram's frame, clear of its buttons.
fn middles_in_view(tab: BrowserTab, target: Str) -> List<(F64, F64)> {
  (floor, page) = (tab.bounding_box(css(".floor")), tab.bounding_box(css(".app")))
  tab.bounding_boxes(target)
    .map(box => (box.x + box.width / 2.0, box.y + box.height / 2.0))
    .filter(
      ((x, y)) => 5.0 < x - floor.x < floor.width - 5.0 and 5.0 < y - floor.y < floor.height - 60.0
    )
    .map(((x, y)) => (x - page.x, y - page.y))
}

fn slide_finger(tab: BrowserTab, from: (F64, F64), to: (F64, F64)) {
  tab.finger_down(css(".app"), from.0, from.1)
  tab.finger_move(css(".app"), to.0, to.1)
  tab.finger_up()
}

fn drag_finger(tab: BrowserTab, from: Str, to: Str) {
  slide_finger(tab, middle_of(tab, from), middle_of(tab, to))
}

// Undoes the change, if there was one. Returns the scheme that it had made, and the diagram's
// place.
fn take_back(tab: BrowserTab) -> (Text?, test_tabs.BoundingBox) {
  test_tabs.wait(1s)
  place = tab.bounding_box(css("#diagram"))
  if tab.is_disabled("Undo") { return (none, place) }
  changed = tab.stored(:unsent, "scheme")
  tab.press("ctrl+z")
  test_tabs.wait(1s)
  (changed, place)
}

test "a finger drags a wire, and the page stays where it is" {
  set_time_limit(120s)
  (width, height) = each((1180, 820), (390, 844))
  tab = open_with_touch(width, height)
  before = tab.bounding_box(css(".floor"))
  drag_finger(tab, ring("West", 3), "Edit Pacific truck")
  expect wired_to(tab, "West 3") == "Pacific"
  drag_finger(tab, ring("Northeast", 3), "Edit Atlanta truck")
  expect totals(tab)[0] == "98,500 codes" and totals(tab)[2] == "0 codes"
  expect tab.bounding_box(css(".floor")) == before
}

test "at any zoom and in any direction, a finger wires just as the mouse does" {
  set_time_limit(240s)
  (width, height) = each((1180, 820), (390, 844))
  tab = open_with_touch(width, height)
  if each(false, true) { tab.click("Zoom in") }
  test_tabs.wait(1s)
  (rings, cards) = (middles_in_view(tab, css(".ring")), middles_in_view(tab, css("#diagram .name")))
  before = tab.bounding_box(css(".floor"))

  var wired = 0
  for i, from in rings {
    to = cards[i * 5 % cards.size]
    slide_finger(tab, from, to)
    expect tab.bounding_box(css(".floor")) == before
    by_finger = take_back(tab)

    tab.point_at(css(".app"), from.0, from.1)
    tab.pointer_down()
    tab.point_at(css(".app"), to.0, to.1)
    tab.pointer_up()
    expect take_back(tab) == by_finger
    if by_finger.0 is not none { wired += 1 }
  }

  expect wired >= 2
}

test "a label that has just been typed is kept when a finger wires its bin" {
  tab = open_tab("/")
  tab.click("Edit West table")
  tab.type("Label of bin 3", "995-999")
  drag_finger(tab, ring("West", 3), "Edit Pacific truck")
  expect wired_to(tab, "West 3") == "Pacific" and totals(tab)[3] == "0 codes"
}

test "a swipe that doesn't start on a ring scrolls the page, even with a wire in hand" {
  tab = open_with_touch(390, 844)
  if each(false, true) { tab.tap(ring("West", 3)) }
  (x, y) = middle_of(tab, css("[data-name=East] .name"))
  slide_finger(tab, (x, y), (x, y - 200.0))
  expect tab.bounding_box(css(".app")).y < -50.0 and tab.is_disabled("Undo")
}

test "a wire can be plugged in with two taps" {
  tab = open_with_touch(1280, 800)
  tab.tap(ring("West", 3))
  expect tab.has_text(css(".prompt"), "Click a table or a truck for bin 3.")
  tab.tap("Edit Pacific truck")
  expect wired_to(tab, "West 3") == "Pacific" and tab.count(css(".editor, .prompt")) == 0
}
