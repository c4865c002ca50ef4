// Moving a finding's dates by “Move it” or “Move them”, and the time that's suggested.
import test_tabs { BrowserTab, css, open_tab }
import ./steps { calendar_lines, enter, entries, new_time, notes, outlook, range, show_week, times }

with test_tabs

fn offer(tab: BrowserTab) -> List<Text> { tab.texts(css("dialog .offer p")) }

test "the meeting on King's Birthday moves to the Tuesday, and keeps its UID" {
  tab = open_tab("/")
  uids = calendar_lines(tab, 2027, "UID")
  before = calendar_lines(tab, 2027, "DTSTART")
  tab.click("Move it for King's Birthday in Auckland")
  expect offer(tab)[1].starts_with("Suggested: Tue 8 Jun 10:00 in Apia,")
  expect ["Apia", "Auckland", "Los Angeles"].map(office => new_time(tab, office))
    == ["Tue 10:00, 8 Jun In hours", "Tue 09:00, 8 Jun In hours", "Mon 14:00, 7 Jun In hours"]
  tab.click("Move 1 meeting")
  tab.reload()

  show_week(tab, "2027-06-07")
  expect tab.is_visible("Moved from Mon 7 Jun")
  expect notes(tab, 1).count(it => it.ends_with("In hours")) == 4
  for week in ["2027-05-31", "2027-06-14"] {
    show_week(tab, week)
    expect times(tab, "Monday kickoff")[0] == "Mon 10:00" and tab.count(css(".meeting .moved")) == 0
  }

  expect outlook(tab, 1) == "1 of 52 suit everyone"
  expect calendar_lines(tab, 2027, "DTSTART") == before[..22] + ["20270607T210000Z"] + before[23..]
  expect calendar_lines(tab, 2027, "UID") == uids and uids.size == 52
}

test "the meetings that drift early move an hour later as one entry, and can be put back" {
  tab = open_tab("/")
  tab.click("Shipping desk")
  tab.click("Move them for Drifts early in Auckland")
  expect offer(tab) == [
    "Drifts early in Auckland: 25 meetings, planned for 6 Apr to 21 Sep in Los Angeles.",
    "Suggested: 14:00 in Los Angeles, the nearest time that suits everyone.",
  ]

  tab.click("Move 25 meetings")
  expect outlook(tab, 2) == "All 52 suit everyone"
  expect entries(tab)
    == ["25 meetings, planned for 6 Apr to 21 Sep, are now at Tue 14:00 in Los Angeles."]
  for date in ["30 Mar", "28 Sep"] {
    expect tab.is_visible("Los Angeles, Tue {date} 13:00: In hours")
  }

  tab.click("Fair rotation")
  expect tab.texts(css("dd .now")) == List.filled(4, Text("Now: None"))
  tab.click("Through the year")
  tab.type("Year", "2028")
  expect outlook(tab, 2) == "27 of 52 suit everyone"

  tab.click("Today")
  tab.click("Put back 6 Apr to 21 Sep")
  expect outlook(tab, 2) == "27 of 52 suit everyone" and entries(tab) == []
  tab.click("Undo")
  expect outlook(tab, 2) == "All 52 suit everyone"
}

test "when no time suits everyone, one can be typed for just the finding's dates" {
  tab = open_tab("/")
  tab.click("All hands")
  tab.click("Move them for Drifts early in Los Angeles")
  expect offer(tab) == [
    "Drifts early in Los Angeles: 3 meetings, planned for 17 Mar, 24 Mar and 3 Nov in London.",
    "No time suits everyone.",
  ]

  expect tab.is_disabled("Move 3 meetings")
  enter(tab, "New time in Los Angeles", "9")
  tab.click("Move 3 meetings")
  expect entries(tab)
    == ["3 meetings, planned for 17 Mar, 24 Mar and 3 Nov, are now at Wed 16:00 in London."]
}

test "a suggestion can be overtyped with a date in the next year, and the meeting stays in its own" {
  tab = open_tab("/")
  tab.click("All hands")
  tab.type("Year", "2031")

  // Wednesday 1 January is a holiday in London, but is the 2nd in Apia.
  tab.click("Move it for New Year's Day in Apia")
  expect offer(tab)[0].ends_with("planned for 31 Dec in London.")
  expect new_time(tab, "London") == "Tue 14:00, 30 Dec In hours"
  enter(tab, "New time in London", "5 Jan 2032 14:00")
  tab.click("Move 1 meeting")

  starts = calendar_lines(tab, 2031, "DTSTART")
  expect starts.size == 53 and starts.last() == "20320105T140000Z"
  tab.type("Year", "2032")
  next = calendar_lines(tab, 2032, "DTSTART")
  expect next.size == 52 and next[0] == "20320107T140000Z"
}

test "a weekend finding offers no move, and a night one does" {
  tab = open_tab("/")
  expect tab.count(css(".findings [data-verdict=weekend]")) == 2
  expect tab.texts(css(".findings [data-verdict=weekend] button")).all(it => it == "Show the week")
  tab.click("All hands")
  expect tab.is_visible("Move them for Night in Apia")
}

test "a suggestion goes by the length that was typed" {
  tab = open_tab("/")
  enter(tab, "Shipping desk in Los Angeles", "12-1:30pm")
  expect range(tab, "Shipping desk", "Los Angeles") == "Tue 12:00 until 13:30"
  tab.click("Move them for Drifts early in Auckland")
  expect tab.texts(css("dialog .offer p")) == [
    "Drifts early in Auckland: 34 meetings, planned for 16 Mar to 2 Nov in Los Angeles.",
    "Suggested: 14:00 in Los Angeles, the nearest time that suits everyone.",
  ]

  tab.click("Move 34 meetings")
  show_week(tab, "2027-06-07")
  expect range(tab, "Shipping desk", "Los Angeles") == "Tue 14:00 until 15:30"
  expect tab.texts(css(".meeting .moved")) == ["Moved from 12:00 in Los Angeles"]
}

test "when no day is clear of holidays and weekends, the dialog says so and has nothing to move" {
  tab = open_tab("/")
  tab.click("Edit Auckland")
  for weekday in ["Tuesday", "Wednesday", "Thursday", "Friday"] { tab.click(weekday) }
  tab.click("Save office")
  tab.click("Move it for King's Birthday in Auckland")
  expect offer(tab)[1]
    == "No day that it can move to is clear of everyone's holidays and weekends at this time."
  expect tab.is_disabled("Move 1 meeting")
}
