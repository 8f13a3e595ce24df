// Steps and questions that the page tests share.
import json
import test_tabs { BrowserTab, css }
import ./rules/scheme { Scheme }

pub fn open_with(scheme: Scheme) -> BrowserTab {
  tab = test_tabs.open_tab("/")
  tab.store(:local, "scheme", json.encode(scheme))
  tab.reload()
  tab
}

// The codes that are delivered, misdirected, looping and unassigned, and then the handlings.
pub fn totals(tab: BrowserTab) -> List<Text> { tab.texts(css(".totals .figure")) }
