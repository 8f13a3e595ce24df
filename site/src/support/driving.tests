// Steps and questions that the page tests share.
import json
import test_tabs { BrowserTab, css, role }
import ../rules/scheme { Scheme }

pub fn open_with(scheme: Scheme) -> BrowserTab {
  tab = test_tabs.open_tab("/")
  tab.store(:unsent, "scheme", json.encode(scheme))
  tab.reload()
  tab
}

pub fn open_volumes() -> BrowserTab {
  tab = test_tabs.open_tab("/")
  tab.click(role(:tab, "Volumes"))
  tab
}

// It's none until something has been saved.
pub fn saved(tab: BrowserTab) -> Scheme? { json.decode<Scheme>(try tab.stored(:unsent, "scheme")) }

// The codes that are delivered, misdirected, looping and unassigned, and then the handlings.
pub fn totals(tab: BrowserTab) -> List<Text> { tab.texts(css(".totals .figure")) }

pub fn labels(tab: BrowserTab, table: Str) -> List<Text> {
  tab.texts(css(".table-card[data-name='{table}'] .label"))
}

// The cells of a data table's column, counting from 1.
pub fn column(tab: BrowserTab, number: Int) -> List<Text> {
  tab.texts(css("tbody tr > :nth-child({number})"))
}

// The table has to be open in the editor.
pub fn set_label(tab: BrowserTab, bin: Int, label: Str) {
  tab.type("Label of bin {bin}", label)
  tab.press("enter")
}

pub fn open_preview(tab: BrowserTab) {
  tab.click("Plan the floor")
  expect test_tabs.becomes_true(10s, () => tab.count(css(".preview .working")) == 0)
}

pub fn ring(table: Str, bin: Int) -> Text { css("[data-name={table}] .ring[data-bin='{bin}']") }

pub fn wired_to(tab: BrowserTab, bin: Str) -> Text? {
  tab.attribute(css(".wire[data-from='{bin}']"), "data-to")
}

// A diagram that's fitted to its frame touches the edges, and is measured with rounding errors.
// This is less than Chromium's smallest step in a layout, which is 1/64 of a pixel.
const rounding = 0.01

// Whether the whole of `target` lies within `frame`.
pub fn is_inside(tab: BrowserTab, target: Str, frame: Str) -> Bool {
  (inner, outer) = (tab.bounding_box(target), tab.bounding_box(css(frame)))
  outer.x <= inner.x + rounding
    and inner.x + inner.width <= outer.x + outer.width + rounding
    and outer.y <= inner.y + rounding
    and inner.y + inner.height <= outer.y + outer.height + rounding
}
