// What the page does with meetings that have been moved.
import json
import test_tabs { BrowserTab, css, open_tab }
import ./rules/helpers { moving }
import ./rules/sample
import ./steps { calendar_lines, enter, notes, times }

with test_tabs

// Opens the example with some of one meeting's dates moved, each to a time in its anchor city.
fn open_with_moves(name: Str, moves: [(Str, Str)]) -> BrowserTab {
  var board = sample.board()
  var meeting = copy (board.meetings.first_where(it => it.name == name) else panic("no meeting"))
  for (date, to) in moves { meeting.series = moving(meeting.series, date, to) }
  board.update_meeting(meeting)
  tab = open_tab("/")
  tab.store(:local, "board", json.encode(board))
  tab.click(name)
  tab
}

fn open_with_kickoff_moved() -> BrowserTab {
  open_with_moves("Monday kickoff", [("2027-06-07", "2027-06-08 10:00")])
}

fn entries(tab: BrowserTab) -> List<Text> {
  tab.texts(css(".findings p")).filter_map(it => Text(try it.strip_prefix("Moved ")))
}

test "a moved meeting is marked in its planned week, listed, and can be put back" {
  tab = open_with_moves("Monday kickoff", [
    ("2027-06-07", "2027-06-04 10:00"),
    ("2027-10-25", "2027-10-26 11:00"),
  ])

  expect tab.count(css(".meeting .moved")) == 0 and tab.count(css(".square.moved")) == 2 * 4
  expect tab.texts(css(".legend .moved")) == ["Moved"]
  tab.click("Auckland, Fri 4 Jun 09:00: In hours, moved")
  expect tab.is_visible("7 Jun – 13 Jun") and notes(tab, 1)[0] == "4 Jun In hours"
  expect tab.texts(css(".meeting .moved")) == ["Moved from Mon 7 Jun"]
  expect entries(tab) == [
    "The meeting planned for Mon 7 Jun is now on Fri 4 Jun 10:00 in Apia.",
    "The meeting planned for Mon 25 Oct is now on Tue 26 Oct 11:00 in Apia.",
  ]

  tab.double_click("Put back 7 Jun")
  expect notes(tab, 1)[1] == "7 Jun Holiday" and tab.count(css(".meeting .moved")) == 0
  expect entries(tab).size == 1
}

test "findings go by the new time, and calling a moved meeting off forgets its move" {
  tab = open_with_moves("Shipping desk", [
    ("2027-02-02", "2027-02-05 13:00"),
    ("2027-11-23", "2027-11-25 13:00"),
  ])

  expect tab.has_text(css(".findings"), "Friday in Los Angeles is Saturday there.")
  tab.click("Call it off for Thanksgiving in Los Angeles")
  tab.click("Hold it on Tue 23 Nov")
  expect entries(tab).size == 1 and tab.is_visible("Los Angeles, Tue 23 Nov 13:00: In hours")
}

test "a meeting that's moved to a skipped time waits for a choice" {
  tab = open_with_moves("All hands", [("2027-03-24", "2027-03-28 01:30")])
  tab.click("Show the week: Moved from 24 Mar")
  expect times(tab, "All hands") == ["", "", "Sun 01:30", "", ""]
  expect tab.is_visible("01:30 is skipped in London on Sun 28 Mar")
  tab.click("Fair rotation")
  expect tab.has_text(css(".verdict:not(span)"), "A moved meeting is waiting for a choice.")
  tab.click(css(".selected .link"))
  tab.click("00:30, before the change")
  expect times(tab, "All hands")[2] == "Sun 00:30" and tab.is_visible("Use this rotation")
}

test "proposals count the moved meetings, say how many there are, and leave them alone" {
  tab = open_with_moves("Monday kickoff", [
    ("2027-06-07", "2027-06-09 19:00"),
    ("2028-06-05", "2028-06-07 10:00"),
  ])

  tab.click("Fair rotation")
  expect tab.has_text(css("p.moved"), "2027 has 1 moved meeting, and other years have 1.")

  // Apia's one late call is three hours of strain, shared among 52.
  expect tab.texts(css("dd .proposed"))[0] == "Proposed: 4 min 1 late"
  tab.click("Use this time")
  expect entries(tab) == ["The meeting planned for Tue 8 Jun is now on Wed 9 Jun 19:00 in Apia."]
  tab.type("Year", "2028")
  expect entries(tab) == ["The meeting planned for Tue 6 Jun is now on Wed 7 Jun 10:00 in Apia."]
}
