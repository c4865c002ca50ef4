// Moving or calling off the dates that are picked in “Move or call off dates”.
import test_tabs { BrowserTab, css, open_tab }
import ./steps {
  calendar_lines, downloaded, enter, entries, length, messages, new_time, notes, outlook,
  pick_dates, range, show_week, times,
}

with test_tabs

test "a move that reaches the next meeting's date is refused, by the anchor's calendar" {
  tab = open_tab("/")
  pick_dates(tab, "Monday kickoff", "Mon 7 Jun")
  expect tab.is_disabled("Move 1 meeting")
  enter(tab, "New time in Los Angeles", "13 Jun 9:00")
  expect tab.texts(css("dialog [role=alert]")) == [
    "The meeting planned for Mon 7 Jun would be on Mon 14 Jun 2027 in Apia. It has to stay after Mon 31 May and before Mon 14 Jun there, which are the series' dates on either side.",
  ]

  expect tab.is_disabled("Move 1 meeting")
  tab.click("Cancel")
  expect tab.is_disabled("Undo")

  pick_dates(tab, "Monday kickoff", "Mon 7 Jun")
  enter(tab, "New time in Los Angeles", "12 Jun 9:00")
  expect new_time(tab, "Apia") == "Sun 05:00, 13 Jun Weekend"
  tab.click("Move 1 meeting")
  expect entries(tab) == ["The meeting planned for Mon 7 Jun is now on Sun 13 Jun 05:00 in Apia."]

  pick_dates(tab, "Server upgrades", "Sun 6 Jun")
  enter(tab, "New time in Auckland", "13 Jun 02:30")
  tab.click("Move 1 meeting")
  expect tab.is_visible("Auckland, Sun 13 Jun 02:30: Weekend, moved")
}

test "a run whose second meeting lands on a skipped time leaves that one to choose" {
  tab = open_tab("/")
  pick_dates(tab, "All hands", "Wed 17 Mar", through: "Wed 24 Mar")
  enter(tab, "New time in London", "21 Mar 01:30")
  expect tab.is_visible("1 more will shift by as many days, to 01:30 in London.")
  tab.click("Move 2 meetings")
  expect outlook(tab, 3) == "1 date needs a choice"

  tab.click("Download 2027 as a calendar")
  expect tab.downloads().is_empty()
  tab.click("Download without undecided dates")
  expect downloaded(tab, "DTSTART").size == 51

  tab.click("Choose for Sun 28 Mar")
  expect not tab.is_visible("Download without undecided dates")
  tab.click("02:30, after the change")
  tab.reload()
  show_week(tab, "2027-03-22")
  expect times(tab, "All hands")[..3] == ["Sun 14:30", "Sun 14:30", "Sun 02:30"]
}

test "a skipped time for the first date is asked about at once, and canceling moves nothing" {
  tab = open_tab("/")
  pick_dates(tab, "Server upgrades", "Sun 5 Sep")
  for typed in ["12 Sep", "26 Sep 02:30"] { enter(tab, "New time in Auckland", typed) }
  expect tab.is_visible("There is no 02:30 in Auckland on Sun 26 Sep 2027")
  tab.click(css(".choice footer button"))
  expect tab.is_disabled("Move 1 meeting")
    and new_time(tab, "Auckland") == "Sun 02:30, 5 Sep Weekend"
  tab.click("Cancel")
  expect tab.is_disabled("Undo")

  pick_dates(tab, "Server upgrades", "Sun 5 Sep")
  enter(tab, "New time in Auckland", "26 Sep 02:30")
  tab.click("03:30, after the change")
  tab.click("Move 1 meeting")
  expect entries(tab)
    == ["The meeting planned for Sun 5 Sep is now on Sun 26 Sep 03:30 in Auckland."]
}

test "dates that are called off stay off in a run, and are held when picked alone" {
  set_time_limit(120s)
  tab = open_tab("/")
  pick_dates(tab, "Shipping desk", "Tue 21 Dec", through: "Tue 28 Dec")
  tab.click("Call off instead")
  expect calendar_lines(tab, 2027, "DTSTART").size == 50

  pick_dates(tab, "Shipping desk", "Tue 21 Dec (called off)", through: "Tue 28 Dec (called off)")
  expect tab.has_text(css("dialog [role=alert]"), "all called off")
  tab.type("From", "Tue 14 Dec")
  enter(tab, "New time in Los Angeles", "14:00")
  expect tab.is_visible("2 dates that are called off will stay off.")
  tab.click("Move 1 meeting")
  expect calendar_lines(tab, 2027, "DTSTART")[48..] == ["20271207T210000Z", "20271214T220000Z"]

  pick_dates(tab, "Shipping desk", "Tue 28 Dec (called off)")
  enter(tab, "New time in Los Angeles", "14:00")
  tab.click("Move 1 meeting")
  expect calendar_lines(tab, 2027, "DTSTART")[49..] == ["20271214T220000Z", "20271228T220000Z"]

  // Calling a run off forgets its moves, and each of the four changes is one step of Undo.
  pick_dates(tab, "Shipping desk", "Tue 14 Dec (moved)", through: "Tue 28 Dec (moved)")
  tab.click("Call off instead")
  expect entries(tab) == [] and calendar_lines(tab, 2027, "DTSTART").size == 49
  for count in [51, 50, 50, 52] {
    tab.click("Undo")
    expect calendar_lines(tab, 2027, "DTSTART").size == count
  }

  expect tab.is_disabled("Undo")
}

test "a mistake, or another first date, leaves no earlier time to confirm" {
  tab = open_tab("/")
  pick_dates(tab, "Monday kickoff", "Mon 7 Jun")
  enter(tab, "New time in Apia", "Tue")
  tab.type("Through", "Mon 14 Jun")
  expect not tab.is_disabled("Move 2 meetings")
  enter(tab, "New time in Apia", "25:00")
  expect tab.is_disabled("Move 2 meetings") and tab.has_text(css("dialog"), "“25:00” wasn't used.")
  enter(tab, "New time in Apia", "Tue")
  tab.type("From", "Mon 14 Jun")
  expect tab.is_disabled("Move 1 meeting") and new_time(tab, "Apia") == "Mon 10:00, 14 Jun In hours"
}

fn new_end(tab: BrowserTab) -> Text { tab.texts(css(".cell .until"))[0] }

test "a range sets the length of just the picked meetings, as one step of Undo" {
  tab = open_tab("/")
  before = calendar_lines(tab, 2027, "DTEND")
  pick_dates(tab, "Monday kickoff", "Mon 7 Jun")
  enter(tab, "New time in Apia", "Tue 9-10:30")
  expect new_end(tab) == "until 10:30" and tab.is_visible("This one will last 1 h 30 min.")

  tab.type("Through", "Mon 14 Jun")
  enter(tab, "New time in Los Angeles", "16")
  expect new_end(tab) == "until 13:30"
  expect tab.has_text(css("dialog [role=status]"), "The 2 that move will last 1 h 30 min.")
  expect new_time(tab, "Los Angeles") == "Mon 16:00, 7 Jun Late"
  tab.click("Move 2 meetings")
  expect length(tab) == "1 h"
  expect calendar_lines(tab, 2027, "DTEND")
    == before[..22] + ["20270608T003000Z", "20270615T003000Z"] + before[24..]

  tab.click("Undo")
  expect calendar_lines(tab, 2027, "DTEND") == before and tab.is_disabled("Undo")
}

test "a range that's refused for a move says why, and leaves no length behind" {
  tab = open_tab("/")
  pick_dates(tab, "Monday kickoff", "Mon 7 Jun")
  enter(tab, "New time in Apia", "Tue 9-10:30")
  (typed, reason) =
    each(("9-5", "longer than 8 hours"), ("9-", "can't be read"), ("14 Jun 9-12", "has to stay"))
  enter(tab, "New time in Apia", typed)
  expect tab.has_text(css("dialog [role=alert]"), reason) and tab.is_disabled("Move 1 meeting")
  enter(tab, "New time in Apia", "11")
  expect new_end(tab) == "until 12:00"
}

test "a move's end that the clock repeats is asked about, and canceling leaves nothing to confirm" {
  tab = open_tab("/")
  pick_dates(tab, "All hands", "Wed 27 Oct")
  enter(tab, "New time in London", "31 Oct 0:30-1:30")
  tab.click(css(".choice footer button"))
  expect tab.is_disabled("Move 1 meeting")

  enter(tab, "New time in London", "31 Oct 0:30-1:30")
  tab.click("The second 01:30")
  tab.click("Move 1 meeting")
  tab.click("Show the week: Moved from 27 Oct")
  expect range(tab, "All hands", "Apia") == "Sun 12:30 until 14:30"
}

test "the year's first meeting can be moved into the year before, and stays in its own calendar" {
  tab = open_tab("/")
  show_week(tab, "2026-12-28")
  pick_dates(tab, "Monday kickoff", "Mon 4 Jan")
  expect tab.has_text(css("dialog"), "the meeting planned for Mon 4 Jan")
  enter(tab, "New time in Apia", "31 Dec")
  tab.click("Move 1 meeting")
  expect calendar_lines(tab, 2027, "DTSTART")[0] == "20261230T210000Z"
}

test "the dialog opens on the row's date in the next year, and calls off just that one" {
  tab = open_tab("/")
  show_week(tab, "2027-12-13")
  tab.click("Server upgrades")
  tab.click("Move or call off dates")
  expect tab.has_text(css("dialog"), "the meeting planned for Sun 2 Jan 2028,")
  expect tab.texts(css("dialog option:checked")) == ["Sun 2 Jan 2028", "Sun 2 Jan 2028"]
  expect tab.is_visible("Planned dates of 2027, and Sun 2 Jan 2028, in Auckland")
  tab.click("Call off instead")
  expect notes(tab, 5)[1] == "2 Jan Called off"
  expect tab.is_visible("Auckland, Sun 5 Dec 02:30: Weekend")
}

test "the dialog opens on the row's date in the year before, which a run can begin with" {
  tab = open_tab("/")
  show_week(tab, "2026-12-28")
  tab.click("Shipping desk")
  tab.click("Move or call off dates")
  expect tab.has_text(css("dialog"), "the meeting planned for Tue 29 Dec 2026,")
  tab.type("From", "Tue 5 Jan")
  expect tab.has_text(css("dialog"), "the meeting planned for Tue 5 Jan,")

  tab.type("From", "Tue 29 Dec 2026")
  tab.type("Through", "Tue 5 Jan")
  enter(tab, "New time in Los Angeles", "Wed 14")
  tab.click("Move 2 meetings")
  expect times(tab, "Shipping desk")[3] == "Wed 14:00" and notes(tab, 2)[3] == "30 Dec In hours"
  expect calendar_lines(tab, 2027, "DTSTART")[..2] == ["20270106T220000Z", "20270112T210000Z"]
}

test "all through a year, the dialog shows and calls off the meeting that its row shows" {
  set_time_limit(120s)
  (year, weeks) = each(
    ("2000", ["1999-12-27", "2000-03-27", "2000-12-11", "2000-12-25"]),
    ("2027", ["2026-12-28", "2027-03-29", "2027-12-13", "2027-12-27"]),
    ("2028", ["2027-12-27", "2028-03-27", "2028-12-11", "2028-12-25"]),
    ("2099", ["2098-12-29", "2099-03-30", "2099-12-14", "2099-12-28"]),
  )

  tab = open_tab("/")
  tab.type("Year", year)
  for week in weeks {
    show_week(tab, week)

    // They're weekly, fortnightly and monthly.
    for (row, meeting) in [(2, "Shipping desk"), (4, "Finance check-in"), (5, "Server upgrades")] {
      tab.click(meeting)
      tab.click("Move or call off dates")
      expect tab.texts(css(".cell small"))
        == notes(tab, row).map(it => it.replace("Choose a time", "Not decided"))
      tab.click("Call off instead")
      expect notes(tab, row).all(it => it.ends_with("Called off"))
      tab.click("Undo")
    }
  }
}

test "a meeting in December can be moved to a date in January" {
  tab = open_tab("/")
  show_week(tab, "2027-12-20")
  pick_dates(tab, "Finance check-in", "Thu 23 Dec")
  enter(tab, "New time in Apia", "4 Jan")
  expect new_time(tab, "Apia") == "Tue 11:00, 4 Jan In hours"
  tab.click("Move 1 meeting")
  expect calendar_lines(tab, 2027, "DTSTART").last() == "20280103T220000Z"
}

test "a draft is withdrawn if another tab changes the table, and erases nothing" {
  (tab, other) = (open_tab("/"), open_tab("/"))
  pick_dates(tab, "Monday kickoff", "Mon 7 Jun")
  enter(tab, "New time in Apia", "Tue")
  enter(other, "Monday kickoff in Apia", "11")
  expect not tab.is_visible("Move 1 meeting") and tab.has_text(css(".toasts"), "nothing was moved")
  expect entries(tab) == [] and times(tab, "Monday kickoff")[0] == "Mon 11:00"

  pick_dates(tab, "Monday kickoff", "Mon 7 Jun")
  enter(tab, "New time in Apia", "Tue")
  tab.click("Move 1 meeting")
  expect entries(other) == ["The meeting planned for Mon 7 Jun is now on Tue 8 Jun 11:00 in Apia."]
}

test "a run across the new year is listed in each of its years, and put back in just one" {
  tab = open_tab("/")
  show_week(tab, "2027-12-13")
  pick_dates(tab, "Server upgrades", "Sun 5 Dec", through: "Sun 2 Jan 2028")
  enter(tab, "New time in Auckland", "12 Dec 4-5:30")
  tab.click("Move 2 meetings")
  expect messages(tab) == ["Moved 2 meetings."]
  expect range(tab, "Server upgrades", "Auckland") == "Sun 04:00 until 05:30"
  expect notes(tab, 5)[1] == "9 Jan Weekend"

  december =
    "The meeting planned for Sun 5 Dec is now on Sun 12 Dec 04:00 in Auckland, for 1 h 30 min."
  expect entries(tab) == [december]
  tab.type("Year", "2028")
  expect entries(tab)
    == ["The meeting planned for Sun 2 Jan is now on Sun 9 Jan 04:00 in Auckland, for 1 h 30 min."]

  tab.click("Put back 2 Jan")
  expect entries(tab) == []
  tab.type("Year", "2027")
  expect entries(tab) == [december]
}
