// Meetings that have already been moved: how they're shown, and what later changes do to them.
import test_tabs { BrowserTab, css, open_tab, wait }
import ./rules/helpers { moving }
import ./rules/sample
import ./steps {
  calendar_lines, enter, entries, length, notes, open_with_board, pick_dates, range, show_week,
  times, warnings,
}

with test_tabs

// Opens the example with some of one meeting's dates moved, each to a time in its anchor city.
fn open_with_moves(name: Str, moves: [(Str, Str)]) -> BrowserTab {
  var board = sample.board()
  var meeting = copy (board.meetings.first_where(it => it.name == name) else panic("no meeting"))
  for (date, to) in moves { meeting.series = moving(meeting.series, date, to) }
  board.update_meeting(meeting)
  tab = open_with_board(board)
  tab.click(name)
  tab
}

fn open_with_kickoff_moved() -> BrowserTab {
  open_with_moves("Monday kickoff", [("2027-06-07", "2027-06-08 10:00")])
}

test "a moved meeting is marked in its planned week, listed, and can be put back" {
  tab = open_with_moves("Monday kickoff", [
    ("2027-06-07", "2027-06-04 10:00"),
    ("2027-10-25", "2027-10-26 11:00"),
  ])

  expect tab.count(css(".meeting .moved")) == 0 and tab.count(css(".square.moved")) == 2 * 4
  expect tab.texts(css(".legend .moved")) == ["Moved"]
  tab.click("Auckland, Fri 4 Jun 09:00: In hours, moved")
  expect tab.is_visible("7 Jun – 13 Jun") and notes(tab, 1)[0] == "4 Jun In hours"
  expect tab.texts(css(".meeting .moved")) == ["Moved from Mon 7 Jun"]
  expect entries(tab) == [
    "The meeting planned for Mon 7 Jun is now on Fri 4 Jun 10:00 in Apia.",
    "The meeting planned for Mon 25 Oct is now on Tue 26 Oct 11:00 in Apia.",
  ]

  tab.double_click("Put back 7 Jun")
  expect notes(tab, 1)[1] == "7 Jun Holiday" and tab.count(css(".meeting .moved")) == 0
  expect entries(tab).size == 1
}

test "the mark gives the planned time when the meeting is still on its date in the anchor city" {
  tab = open_with_moves("Shipping desk", [("2027-06-08", "2027-06-08 01:00")])
  show_week(tab, "2027-06-07")
  expect tab.texts(css(".meeting .moved")) == ["Moved from 13:00 in Los Angeles"]

  // Apia has both of these on the Tuesday, but Los Angeles has the second on the Monday.
  expect times(tab, "Shipping desk")[0] == "Tue 21:00"
  enter(tab, "Shipping desk in Apia", "19:00")
  expect tab.texts(css(".meeting .moved")) == ["Moved from Tue 8 Jun"]
}

test "findings go by the new time, and calling a moved meeting off forgets its move" {
  tab = open_with_moves("Shipping desk", [
    ("2027-02-02", "2027-02-05 13:00"),
    ("2027-11-23", "2027-11-25 13:00"),
  ])

  expect tab.has_text(css(".findings"), "Friday in Los Angeles is Saturday there.")
  tab.click("Call it off for Thanksgiving in Los Angeles")
  tab.click("Hold it on Tue 23 Nov")
  expect entries(tab).size == 1 and tab.is_visible("Los Angeles, Tue 23 Nov 13:00: In hours")
}

test "a meeting that's moved to a skipped time waits for a choice" {
  tab = open_with_moves("All hands", [("2027-03-24", "2027-03-28 01:30")])
  tab.click("Show the week: Moved from 24 Mar")
  expect times(tab, "All hands") == ["", "", "Sun 01:30", "", ""]
  expect tab.is_visible("01:30 is skipped in London on Sun 28 Mar")
  tab.click("Fair rotation")
  expect tab.has_text(css(".verdict:not(span)"), "A moved meeting is waiting for a choice.")
  tab.click(css(".selected .link"))
  tab.click("00:30, before the change")
  expect times(tab, "All hands")[2] == "Sun 00:30" and tab.is_visible("Use this rotation")
}

test "proposals count the moved meetings, say how many there are, and leave them alone" {
  tab = open_with_moves("Monday kickoff", [
    ("2027-06-07", "2027-06-09 19:00"),
    ("2028-06-05", "2028-06-07 10:00"),
  ])

  tab.click("Fair rotation")
  expect tab.has_text(css("p.moved"), "2027 has 1 moved meeting, and other years have 1.")

  // Apia's one late call is three hours of strain, shared among 52.
  expect tab.texts(css("dd .proposed"))[0] == "Proposed: 4 min 1 late"
  tab.click("Use this time")
  expect entries(tab) == ["The meeting planned for Tue 8 Jun is now on Wed 9 Jun 19:00 in Apia."]
  tab.type("Year", "2028")
  expect entries(tab) == ["The meeting planned for Tue 6 Jun is now on Wed 7 Jun 10:00 in Apia."]
}

test "a moved meeting stays through changes to its series, until it has no date to replace" {
  tab = open_with_kickoff_moved()
  enter(tab, "Monday kickoff in Apia", "Tue")
  starts = calendar_lines(tab, 2027, "DTSTART")
  expect starts.size == 52
  expect starts.filter(it => "20270606" <= it < "20270613") == ["20270607T210000Z"]

  enter(tab, "Monday kickoff in Apia", "Mon 11")
  expect tab.is_visible("Apia, Tue 8 Jun 10:00: In hours, moved")
  expect tab.is_visible("Apia, Mon 14 Jun 11:00: In hours")
  tab.type("Repeats", "First Monday of the month")
  expect tab.is_visible("Apia, Tue 8 Jun 10:00: In hours, moved") and warnings(tab) == []

  tab.type("Repeats", "Last Monday of the month")
  expect entries(tab) == [] and warnings(tab).map(it => it.contains("Tue 8 Jun 2027")) == [true]
  tab.click("Undo")
  expect entries(tab) == ["The meeting planned for Mon 7 Jun is now on Tue 8 Jun 10:00 in Apia."]
}

test "typing moves only a moved meeting, and a new anchor goes by its planned time" {
  tab = open_with_kickoff_moved()
  before = calendar_lines(tab, 2027, "DTSTART")
  show_week(tab, "2027-06-07")
  enter(tab, "Monday kickoff in Apia", "11")
  expect calendar_lines(tab, 2027, "DTSTART") == before[..22] + ["20270607T220000Z"] + before[23..]

  tab.click("Anchor Monday kickoff in Los Angeles")
  expect tab.is_visible("Every Sunday at 14:00, Los Angeles time") and warnings(tab) == []
  expect times(tab, "Monday kickoff")[0] == "Tue 11:00"
  expect notes(tab, 1)[0] == "8 Jun In hours"
  expect tab.texts(css(".meeting .moved")) == ["Moved from Sun 6 Jun"]
}

test "a range for a moved meeting changes no other, and it keeps that length until it's put back" {
  tab = open_with_kickoff_moved()
  before = calendar_lines(tab, 2027, "DTEND")
  show_week(tab, "2027-06-07")
  enter(tab, "Monday kickoff in Apia", "10-11")
  enter(tab, "Monday kickoff in Apia", "14 Jun 10-12")
  expect tab.is_disabled("Undo")

  enter(tab, "Monday kickoff in Apia", "10-13:30")
  expect calendar_lines(tab, 2027, "DTEND") == before[..22] + ["20270608T003000Z"] + before[23..]
  expect length(tab) == "1 h" and notes(tab, 1)[3] == "7 Jun Late"
  expect entries(tab)[0].ends_with("Tue 8 Jun 10:00 in Apia, for 3 h 30 min.")
  expect tab.is_visible("A moved meeting keeps the length that was typed for it.")

  tab.type("Length", "30 min")
  tab.click("Anchor Monday kickoff in Auckland")
  enter(tab, "Monday kickoff in Apia", "12")
  expect range(tab, "Monday kickoff", "Apia") == "Tue 12:00 until 15:30"

  // At 30 minutes, this hour would suit Los Angeles too.
  tab.click("Around the clock")
  tab.click("Move to Tue 10:00 in Auckland, which suits 3")
  expect range(tab, "Monday kickoff", "Apia") == "Tue 11:00 until 14:30"
  tab.click("Through the year")
  tab.click("Put back 7 Jun")
  expect range(tab, "Monday kickoff", "Apia") == "Mon 10:00 until 10:30"
}

test "a moved meeting takes an hour that's picked, or a weekday of its own week, if it has room" {
  tab = open_with_moves("Monday kickoff", [("2027-06-07", "2027-06-04 10:00")])
  show_week(tab, "2027-06-07")
  enter(tab, "Monday kickoff in Apia", "10am")
  enter(tab, "Monday kickoff in Apia", "Mon")
  expect tab.has_text(css(".toasts"), "after Mon 31 May and before Mon 14 Jun")
  expect tab.is_disabled("Undo")

  enter(tab, "Monday kickoff in Pago Pago", "Wed 9")
  tab.click("Around the clock")
  tab.click("Move to Thu 12:00 in Apia, which suits 4")
  expect times(tab, "Monday kickoff")[0] == "Thu 12:00" and notes(tab, 1)[0] == "3 Jun In hours"
  expect tab.is_visible("Every Monday at 10:00, Apia time") and tab.is_visible("7 Jun – 13 Jun")
}

test "whatever changes a series, a move in another year stays or is named in a warning" {
  set_time_limit(120s)
  tab = open_with_moves("Monday kickoff", [("2031-06-09", "2031-06-10 15:00")])
  change = each("weekday", "hour", "anchor", "proposal", "fortnightly", "monthly")
  match change {
    "weekday" => enter(tab, "Monday kickoff in London", "Thu 23")
    "hour" => for step in ["Around the clock", css(".hour:nth-of-type(2)")] { tab.click(step) }
    "anchor" => tab.click("Anchor Monday kickoff in London")
    "proposal" => for step in ["Fair rotation", "Use this time"] { tab.click(step) }
    "fortnightly" => tab.type("Repeats", "Every other Monday")
    else => tab.type("Repeats", "Second Monday of the month")
  }

  // 9 June 2031 is 223 weeks after the date that's showing.
  is_dropped = change == "fortnightly"
  expect warnings(tab).map(it => it.contains("Tue 10 Jun 2031"))
    == if is_dropped { [true] } else { [] }
  tab.type("Year", "2031")
  expect calendar_lines(tab, 2031, "DTSTART").count(it => it == "20310610T020000Z")
    == if is_dropped { 0 } else { 1 }
}

test "the page says so when the date that's typed is one that a moved meeting replaces" {
  tab = open_with_kickoff_moved()
  show_week(tab, "2027-05-31")
  enter(tab, "Monday kickoff in Apia", "Sun 9")
  expect tab.is_visible("Every Sunday at 09:00, Apia time")
  expect times(tab, "Monday kickoff")[0] == "Tue 10:00"
  expect tab.has_text(css(".toasts"), "for Sun 6 Jun stays where you moved it, on Tue 8 Jun.")
}

test "the page warns, once, when the series lands on a moved meeting's day" {
  tab = open_with_moves("Monday kickoff", [("2027-06-07", "2027-06-13 10:00")])
  for typed in ["Sun", "11"] { enter(tab, "Monday kickoff in Apia", typed) }
  expect warnings(tab).map(it => it.contains("Sun 13 Jun 2027 stays there")) == [true]
  expect entries(tab) == ["The meeting planned for Sun 6 Jun is now on Sun 13 Jun 10:00 in Apia."]
}

test "a new anchor waits for a moved meeting's choice, in any year" {
  tab = open_with_moves("All hands", [("2031-03-26", "2031-03-30 01:30")])
  tab.click("Anchor All hands in Apia")
  tab.click("02:30, after the change")
  expect tab.is_visible("Every Wednesday at 14:00, London time")
  tab.click("Anchor All hands in Apia")
  tab.type("Year", "2031")
  expect entries(tab) == ["The meeting planned for Thu 27 Mar is now on Sun 30 Mar 14:30 in Apia."]
}

test "a new anchor is refused in a week whose planned time needs a choice" {
  tab = open_with_moves("Server upgrades", [("2027-04-04", "2027-04-11 02:30")])
  show_week(tab, "2027-03-29")
  tab.click("Anchor Server upgrades in Apia")
  expect tab.has_text(css(".toasts"), "Press the anchor in another week.")
    and tab.is_disabled("Undo")
}

test "a run says that it has left a date to choose, and a new anchor asks about that date" {
  tab = open_tab("/")
  pick_dates(tab, "All hands", "Wed 17 Mar", through: "Wed 24 Mar")
  enter(tab, "New time in London", "21 Mar 01:30")
  tab.click("Move 2 meetings")
  expect warnings(tab) == ["Moved 2 meetings. 1 date needs a choice."]
  wait(30s)

  tab.click("Anchor All hands in Apia")
  expect warnings(tab)
    == ["A moved meeting needs a choice first. Make it, and then press the anchor again."]
  expect tab.is_visible("There is no 01:30 in London on Sun 28 Mar 2027")
}
