import test_tabs { BrowserTab, css, open_tab }
import ../support/driving { ring }

with test_tabs

// Whether a wire is in hand, whether the editor is open, and the code that's followed.
fn in_progress(tab: BrowserTab) -> (Bool, Bool, Text) {
  (tab.count(css(".prompt")) > 0, tab.count(css(".editor")) > 0, tab.value("Follow a code"))
}

test "Escape drops the wire in hand, then closes the editor, and then stops following" {
  tab = open_tab("/")
  tab.type("Follow a code", "690")
  tab.click("Edit West table")
  tab.click(ring("West", 3))
  expect in_progress(tab) == (true, true, "690")
  tab.press("escape")
  expect in_progress(tab) == (false, true, "690")
  tab.press("escape")
  expect in_progress(tab) == (false, false, "690") and tab.count(css(".wire.followed")) == 2
  tab.press("escape")
  expect in_progress(tab) == (false, false, "") and tab.count(css(".followed")) == 0
}
