// Typing a day or a time in the table, for a series or a new meeting.
import test_tabs { css, open_tab }
import ./steps { enter, meeting_names, notes, show_week, times }

with test_tabs

const kickoff: List<Text> = ["Mon 10:00", "Mon 10:00", "Sun 21:00", "Sun 13:00", "Sun 10:00"]

test "a time typed under any city fills in the row, and is saved" {
  tab = open_tab("/")
  enter(tab, "Monday kickoff in Los Angeles", "Mon 3pm")
  tab.reload()
  expect times(tab, "Monday kickoff")
    == ["Tue 12:00", "Tue 12:00", "Mon 23:00", "Mon 15:00", "Mon 12:00"]
  expect notes(tab, 1)[3..] == ["1 Mar In hours", "1 Mar In hours"]

  // The series is still Apia's, so it's Los Angeles that shifts in the summer.
  show_week(tab, "2027-06-28")
  expect times(tab, "Monday kickoff")
    == ["Tue 12:00", "Tue 11:00", "Tue 00:00", "Mon 16:00", "Mon 12:00"]
}

test "a retimed series meets as often as it did" {
  tab = open_tab("/")
  enter(tab, "Finance check-in in Los Angeles", "Thu 15:00")
  expect tab.is_visible("Every other Friday at 12:00, Apia time")
  enter(tab, "Server upgrades in Auckland", "Sat 22:00")
  expect tab.is_visible("First Saturday of the month at 22:00, Auckland time")
}

test "the table follows a meeting that's moved into another week" {
  tab = open_tab("/")
  enter(tab, "Monday kickoff in London", "9:00")
  expect tab.is_visible("22 Feb – 28 Feb")
  expect times(tab, "Monday kickoff")[..3] == ["Sun 22:00", "Sun 22:00", "Sun 09:00"]
}

test "a mistake, a blank or Escape leaves the row as it was" {
  tab = open_tab("/")
  enter(tab, "Monday kickoff in Apia", "Mon 14 Mar 9:00")
  expect tab.is_visible("“Mon 14 Mar 9:00” wasn't used. 14 Mar 2027 is a Sunday, not a Monday.")
  enter(tab, "Monday kickoff in Auckland", "")
  tab.type("Monday kickoff in London", "11")
  tab.press("escape")
  tab.click("Today")
  expect times(tab, "Monday kickoff") == kickoff
}

test "a date that's typed without its year is in the year that's showing" {
  tab = open_tab("/")
  tab.type("Year", "2028")
  enter(tab, "Monday kickoff in Apia", "1 Mar 9:00")
  enter(tab, "New meeting in Apia", "2 Mar 9:00")
  expect times(tab, "Monday kickoff")[0] == "Wed 09:00" and times(tab, "Meeting")[0] == "Thu 09:00"
}

test "the date that a cell shows can be typed back in the week of the new year" {
  tab = open_tab("/")
  show_week(tab, "2026-12-28")
  expect notes(tab, 1)[0] == "28 Dec In hours"
  enter(tab, "Monday kickoff in Apia", "28 Dec 11:00")
  expect tab.is_visible("Every Monday at 11:00, Apia time") and tab.is_visible("28 Dec – 3 Jan")
}

test "in December, a date in January is the coming one" {
  tab = open_tab("/")
  show_week(tab, "2027-12-13")
  expect tab.is_visible("13 Dec – 19 Dec") and notes(tab, 5)[1] == "2 Jan Weekend"
  enter(tab, "Server upgrades in Auckland", "9 Jan 3:00")
  expect tab.is_visible("Second Sunday of the month at 03:00, Auckland time")
  expect times(tab, "Server upgrades")[1] == "Sun 03:00" and notes(tab, 5)[1] == "9 Jan Weekend"
  expect tab.is_visible("13 Dec – 19 Dec")
}

test "a date without a year is up to 60 days after the cell's, or else in the year that's showing" {
  (week, typed, meant, year) = each(
    ("2027-12-27", "Tue 11 Jan 14:00", "Tue 14:00, 11 Jan", "2028"),
    ("2027-12-27", "26 Feb", "Sat 13:00, 26 Feb", "2028"),
    ("2027-12-27", "27 Feb", "Sat 13:00, 27 Feb", "2027"),
    ("2027-01-04", "22 Dec", "Wed 13:00, 22 Dec", "2027"),
  )

  tab = open_tab("/")
  show_week(tab, week)
  enter(tab, "Shipping desk in Los Angeles", typed)
  expect "{times(tab, "Shipping desk")[3]}, {notes(tab, 2)[3][..6]}" == meant
  expect tab.value("Year") == year
}

test "a skipped time prompts a choice, and nothing changes until it's made" {
  tab = open_tab("/")
  enter(tab, "Monday kickoff in Los Angeles", "14 Mar 2:30")
  expect tab.is_visible("There is no 02:30 in Los Angeles on Sun 14 Mar 2027")
  tab.press("enter")
  expect times(tab, "Monday kickoff") == kickoff

  enter(tab, "Monday kickoff in Los Angeles", "14 Mar 2:30")
  expect tab.texts(css(".option li:nth-child(3)")) == ["London Sun 09:30", "London Sun 10:30"]
  tab.click("03:30, after the change")
  expect times(tab, "Monday kickoff")
    == ["Sun 23:30", "Sun 23:30", "Sun 10:30", "Sun 03:30", "Sat 23:30"]
}

test "a repeated time prompts a choice between two instants" {
  tab = open_tab("/")
  for (option, in_apia) in [("The first 01:30", "Sun 13:30"), ("The second 01:30", "Sun 14:30")] {
    enter(tab, "Monday kickoff in London", "31 Oct 1:30")
    expect tab.is_visible("01:30 happens twice in London on Sun 31 Oct 2027")
    expect tab.texts(css(".option li:nth-child(1)")) == ["Apia Sun 13:30", "Apia Sun 14:30"]
    tab.click(option)
    expect times(tab, "Monday kickoff")[..3] == [in_apia, in_apia, "Sun 01:30"]
  }
}

test "a recurrence that meets a repeated time shows nobody else a time until it's decided" {
  tab = open_tab("/")
  show_week(tab, "2027-03-29")
  expect times(tab, "Server upgrades") == ["", "Sun 02:30", "", "", ""]
  tab.click("Choose a time")
  tab.click("The second 02:30")
  expect times(tab, "Server upgrades")[..3] == ["Sun 03:30", "Sun 02:30", "Sat 15:30"]
}

test "a time in the last row adds a meeting that's anchored there" {
  tab = open_tab("/")
  tab.type("Name of a new meeting", "Budget")
  enter(tab, "New meeting in London", "Tue")
  expect tab.count(css(".meeting")) == 5 and tab.value("Name of a new meeting") == "Budget"
  enter(tab, "New meeting in London", "Tue 8pm")
  expect times(tab, "Budget") == ["Wed 09:00", "Wed 09:00", "Tue 20:00", "Tue 12:00", "Tue 09:00"]
  expect tab.is_visible("Anchor Budget in Apia") and not tab.is_visible("Anchor Budget in London")

  enter(tab, "New meeting in Apia", "9")
  enter(tab, "New meeting in Apia", "10")
  expect times(tab, "Meeting")[0] == "Mon 09:00" and times(tab, "Meeting 2")[0] == "Mon 10:00"
}

test "a new meeting's name stays while another meeting is deleted" {
  tab = open_tab("/")
  tab.type("Name of a new meeting", "Budget")
  tab.click("Delete meeting")
  expect tab.value("Name of a new meeting") == "Budget"
}

test "a new meeting's name is emptied by adding that meeting, and by nothing else" {
  (tab, other) = (open_tab("/"), open_tab("/"))
  enter(tab, "New meeting in Apia", "9")
  tab.type("Name of a new meeting", "Budget")
  match each("undo", "show the example", "add elsewhere", "delete elsewhere", "cancel a choice") {
    "undo" => tab.click("Undo")
    "show the example" => for step in ["More", "Show the example", "Replace the table"] {
      tab.click(step)
    }
    "add elsewhere" => enter(other, "New meeting in Apia", "10")
    "delete elsewhere" => other.click("Delete meeting")
    else => {
      enter(tab, "New meeting in Los Angeles", "14 Mar 2:30")
      tab.click("Cancel")
    }
  }

  enter(tab, "New meeting in Apia", "Tue 11")
  expect meeting_names(tab).last() == "Budget"
  expect tab.value("Name of a new meeting") == ""
}

test "a new meeting at a skipped time is added once it's chosen, and keeps the time as typed" {
  tab = open_tab("/")
  enter(tab, "New meeting in Los Angeles", "14 Mar 2:30")
  expect tab.count(css(".meeting")) == 5
  tab.click("01:30, before the change")
  expect times(tab, "Meeting")[2..4] == ["Sun 09:30", "Sun 01:30"]
  tab.click("Next week")
  expect times(tab, "Meeting")[2..4] == ["Sun 09:30", "Sun 02:30"]
}

test "a click or Enter selects all of a cell's text, so that typing replaces it" {
  tab = open_tab("/")
  tab.click("Monday kickoff in Auckland")
  for key in ["9", "enter", "1", "4", "tab"] { tab.press(key) }
  expect times(tab, "Monday kickoff")[..2] == ["Mon 14:00", "Mon 14:00"]
}
