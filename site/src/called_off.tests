import test_tabs { css, open_tab }
import ./steps { enter, notes }

with test_tabs

test "the page says so when a new time brings back a meeting that was called off" {
  tab = open_tab("/")
  tab.click("All hands")
  tab.type("Year", "2031")
  tab.click("Call it off for Christmas Day in Apia")

  // It's still Thursday in Apia, but no longer Wednesday in London, which is the anchor.
  enter(tab, "All hands in Apia", "14:00")
  expect tab.is_visible("Call it off for Christmas Day in Apia")
  expect tab.texts(css(".toasts [data-kind=warning]")).any(it => it.contains("Wed 24 Dec 2031"))
}

test "whatever changes a series, its call-off still stands or the page says that it doesn't" {
  tab = open_tab("/")
  tab.type("Repeats", each("Every Monday", "First Monday of the month"))
  tab.click("Call it off for King's Birthday in Auckland")
  match each("time", "weekday", "repeat", "anchor", "proposal") {
    "time" => enter(tab, "Monday kickoff in Apia", "11")
    "weekday" => enter(tab, "Monday kickoff in Apia", "Tue")
    "repeat" => tab.type("Repeats", "Last Monday of the month")
    "anchor" => tab.click("Anchor Monday kickoff in Los Angeles")
    else => for step in ["Fair rotation", "Use this time"] { tab.click(step) }
  }

  warnings = tab.texts(css(".toasts [data-kind=warning]"))
  stands = tab.texts(css(".findings strong")).has("Called off")
  expect warnings.size == if stands { 0 } else { 1 }
  expect warnings.all(it => it.contains("Mon 7 Jun 2027"))
}
