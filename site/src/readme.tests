// The example in README.md, step by step.
import clock { FakeClock }
import test_tabs { BrowserTab, css, open_tab }
import ./rules/helpers { utc }
import ./steps { enter, notes, outlook }

with test_tabs

test "the example runs as shown, whatever today's date is" {
  today = each("2026-12-29 12:00", "2027-07-14 12:00", "2027-12-31 12:00", "2041-02-05 12:00")
  with Clock = FakeClock { ms: utc(today).minutes * 60_000 } {
    tab = open_tab("/")
    expect tab.value("Year") == today[..4]
    follow_the_example(tab)
  }
}

fn follow_the_example(tab: BrowserTab) {
  tab.type("Year", "2027")
  expect outlook(tab, 2) == "27 of 52 suit everyone"

  tab.click("Shipping desk")
  expect tab.is_visible("Every Tuesday at 13:00, Los Angeles time")
  expect tab.texts(css(".findings p")) == [
    "Drifts early in Auckland 25 of 52 meetings, at Wed 08:00, from 7 Apr to 22 Sep. Clocks in Auckland go back on 4 Apr.",
  ]

  tab.click("Show the week: Drifts early in Auckland")
  expect tab.is_visible("5 Apr – 11 Apr") and notes(tab, 2)[1] == "7 Apr Early"
  expect tab.value("Shipping desk in Auckland") == "Wed 08:00"

  tab.click("Move them for Drifts early in Auckland")
  expect tab.is_visible("Suggested: 14:00 in Los Angeles, the nearest time that suits everyone.")
  tab.click("Move 25 meetings")
  expect outlook(tab, 2) == "All 52 suit everyone"
  expect tab.is_visible("Every Tuesday at 13:00, Los Angeles time")

  tab.click("Undo")
  enter(tab, "Shipping desk in Los Angeles", "14")
  expect tab.is_visible("Every Tuesday at 14:00, Los Angeles time") and tab.is_visible("All clear")
}
