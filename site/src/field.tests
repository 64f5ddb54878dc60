// The steps that the page tests share.
import test_tabs { BrowserTab, open_tab, wait }

// Returns a tab at the moment of release, whose balloon climbs 60 m in each 30 s interval.
pub fn released() -> BrowserTab {
  tab = open_tab("/")
  tab.click("Count down to release")
  tab.type("Units", "m · m/s")
  wait(5s)
  tab
}
