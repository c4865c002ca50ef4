import test_tabs { BrowserTab, css, open_tab }
import ./steps { enter }

with test_tabs

fn messages(tab: BrowserTab) -> List<Text> { tab.texts(css(".toasts [data-kind=info]")) }

fn warnings(tab: BrowserTab) -> List<Text> { tab.texts(css(".toasts [data-kind=warning]")) }

// The dates that are listed as off in the year that's showing, such as "Thu 25 Dec in London".
fn dates_off(tab: BrowserTab) -> List<Text> {
  tab.texts(css(".findings p span"))
    .filter_map(it => Text(try (try it.strip_prefix("There's no meeting on ")).strip_suffix(".")))
}

fn events_in(tab: BrowserTab, year: Str) -> Int {
  tab.click("Download {year} as a calendar")
  (tab.downloads().last() else panic("no file")).body.utf8_lossy()
    .lines()
    .count(line => line == "BEGIN:VEVENT")
}

// All hands is off on Wed 24 Dec 2031 in London, and the page shows 2031.
fn open_with_christmas_off() -> BrowserTab {
  tab = open_tab("/")
  tab.click("All hands")
  tab.type("Year", "2031")
  tab.click("Call it off for Christmas Day in Apia")
  tab
}

test "a meeting that's off for Christmas stays off at a new time, whichever year is showing" {
  tab = open_with_christmas_off()
  tab.type("Year", each("2027", "2031"))

  // It's still Thursday in Apia, but no longer Wednesday in London, which is the anchor.
  enter(tab, "All hands in Apia", "14:00")
  expect tab.is_visible("Every Thursday at 01:00, London time") and warnings(tab) == []
  expect messages(tab).any(it => it.contains("Thu 25 Dec 2031"))
  tab.type("Year", "2031")
  expect dates_off(tab) == ["Thu 25 Dec in London"] and events_in(tab, "2031") == 51

  tab.click("Undo")
  expect tab.is_visible("Every Wednesday at 14:00, London time")
  expect dates_off(tab) == ["Wed 24 Dec in London"]
}

test "a call-off that has moved forgets its old date" {
  tab = open_with_christmas_off()
  enter(tab, "All hands in Apia", "14:00")
  tab.click("Hold it on Thu 25 Dec")
  enter(tab, "All hands in London", "Wed 14:00")
  expect dates_off(tab) == [] and events_in(tab, "2031") == 53 and warnings(tab) == []
}

test "a meeting that moves clear of the holiday is held, and is off again if it moves back" {
  tab = open_tab("/")
  tab.click("Call it off for King's Birthday in Auckland")
  enter(tab, "Monday kickoff in Apia", "Tue")
  expect dates_off(tab) == [] and messages(tab) == []
  expect warnings(tab).map(it => it.contains("Mon 7 Jun 2027")) == [true]
  enter(tab, "Monday kickoff in Apia", "Mon")
  expect dates_off(tab) == ["Mon 7 Jun in Apia"]
}

test "a proposal on another weekday takes a call-off with it" {
  tab = open_tab("/")
  tab.type("Year", "2028")
  tab.click("Call it off for Christmas Day in Apia")
  for step in ["Fair rotation", "Use this time"] { tab.click(step) }
  expect tab.is_visible("Every Tuesday at 10:00, Apia time") and warnings(tab) == []
  expect messages(tab).any(it => it.contains("Tue 26 Dec 2028"))
  expect dates_off(tab) == ["Tue 26 Dec in Apia"] and events_in(tab, "2028") == 51
}

test "the meeting whose time is typed is held, even on the holiday" {
  tab = open_with_christmas_off()
  if each(true, false) { tab.type("Week of the year", "51") }
  enter(tab, "All hands in Apia", "25 Dec 14:00")
  expect dates_off(tab) == [] and tab.is_visible("Call it off for Christmas Day in Apia")
  expect warnings(tab).map(it => it.contains("Wed 24 Dec 2031")) == [true]
}

test "one change can move a call-off and leave another, and the page names each" {
  tab = open_tab("/")
  tab.click("Call it off for King's Birthday in Auckland")
  tab.type("Year", "2028")
  tab.click("Call it off for Christmas Day in Apia")
  enter(tab, "Monday kickoff in Apia", "Tue")
  expect messages(tab).map(it => (it.contains("Tue 26 Dec 2028"), it.contains("Jun")))
    == [(true, false)]
  expect warnings(tab).map(it => (it.contains("Mon 7 Jun 2027"), it.contains("Dec")))
    == [(true, false)]
}

test "whatever changes a series, its call-off still stands or the page says that it doesn't" {
  tab = open_tab("/")
  tab.type("Repeats", each("Every Monday", "First Monday of the month"))
  tab.click("Call it off for King's Birthday in Auckland")
  match each("time", "weekday", "repeat", "anchor", "proposal") {
    "time" => enter(tab, "Monday kickoff in Apia", "11")
    "weekday" => enter(tab, "Monday kickoff in Apia", "Tue")
    "repeat" => tab.type("Repeats", "Last Monday of the month")
    "anchor" => tab.click("Anchor Monday kickoff in Los Angeles")
    else => for step in ["Fair rotation", "Use this time"] { tab.click(step) }
  }

  stands = tab.texts(css(".findings strong")).has("Called off")
  expect warnings(tab).size == if stands { 0 } else { 1 }
  expect warnings(tab).all(it => it.contains("Mon 7 Jun 2027"))
}
