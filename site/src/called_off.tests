import test_tabs { css, open_tab }
import ./steps { enter, notes }

with test_tabs

test "the page says so when a new time brings back a meeting that was called off" {
  tab = open_tab("/")
  tab.click("All hands")
  tab.type("Year", "2031")
  tab.click("Call it off for Christmas Day in Apia")

  // It's still Thursday in Apia, but no longer Wednesday in London, which is the anchor.
  enter(tab, "All hands in Apia", "14:00")
  expect tab.is_visible("Call it off for Christmas Day in Apia")
  expect tab.texts(css(".toasts [data-kind=warning]")).any(it => it.contains("Wed 24 Dec 2031"))
}
