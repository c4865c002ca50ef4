// Typing an end as well as a start in the table.
import test_tabs { css, open_tab, wait }
import ./steps { calendar_lines, downloaded, enter, length, outlook, range, show_week }

with test_tabs

test "a range sets the start and the length, as one step of Undo" {
  tab = open_tab("/")
  typed = each("14:00-15:30", "2-3:30pm", "Tue 2pm to 3:30pm", "2027-03-02 14:00 – 15:30")
  enter(tab, "Shipping desk in Los Angeles", typed)
  expect range(tab, "Shipping desk", "Apia") == "Wed 11:00 until 12:30"
  expect length(tab) == "1 h 30 min" and outlook(tab, 2) == "All 52 suit everyone"
  expect calendar_lines(tab, 2027, "DTSTART")[8] == "20270302T220000Z"
  expect downloaded(tab, "DTEND")[8] == "20270302T233000Z"

  tab.click("Undo")
  expect range(tab, "Shipping desk", "Los Angeles") == "Tue 13:00 until 14:00"
  expect outlook(tab, 2) == "27 of 52 suit everyone" and tab.is_disabled("Undo")
}

test "a range under another city leaves the anchor, and its length is kept to the minute" {
  tab = open_tab("/")
  enter(tab, "Finance check-in in Los Angeles", "14-16:50")
  expect length(tab) == "2 h 50 min"
  tab.reload()
  tab.click("Finance check-in")
  expect tab.is_visible("Every other Thursday at 11:00, Apia time") and length(tab) == "2 h 50 min"
  expect range(tab, "Finance check-in", "London") == "Wed 22:00 until Thu 00:50"
  expect outlook(tab, 4) == "9 of 26 suit everyone"

  enter(tab, "Finance check-in in Apia", "9")
  expect range(tab, "Finance check-in", "Apia") == "Thu 09:00 until 11:50"
}

test "a range can run past midnight, or from morning to afternoon" {
  tab = open_tab("/")
  enter(tab, "All hands in London", "23:30-0:30")
  expect length(tab) == "1 h" and range(tab, "All hands", "London") == "Wed 23:30 until Thu 00:30"
  expect range(tab, "All hands", "Apia") == "Thu 12:30 until 13:30"
  enter(tab, "All hands in London", "11-1pm")
  expect length(tab) == "2 h" and range(tab, "All hands", "London") == "Wed 11:00 until 13:00"
}

test "a range in the last row adds a meeting of that length, as one step of Undo" {
  tab = open_tab("/")
  enter(tab, "New meeting in Apia", "Fri 9-9:50")
  expect length(tab) == "50 min" and range(tab, "Meeting", "Los Angeles") == "Thu 12:00 until 12:50"
  tab.click("Undo")
  expect tab.count(css(".meeting")) == 5 and tab.is_disabled("Undo")
}

test "a range that's refused says why, and changes nothing" {
  tab = open_tab("/")
  unreadable = "The end can't be read. Type just a time of day there, as in Tue 9-10:30."
  for (typed, reason) in [
    ("9-17:01", "Tue 09:00 until 17:01 is 8 h 1 min, which is longer than 8 hours."),
    ("9-9", "Tue 09:00 until Wed 09:00 is 24 h, which is longer than 8 hours."),
    ("9-5", "Tue 09:00 until Wed 05:00 is 20 h, which is longer than 8 hours."),
    ("9-", unreadable),
    ("9-25:00", unreadable),
  ] {
    enter(tab, "Shipping desk in Los Angeles", typed)
    expect tab.is_visible("“{typed}” wasn't used. {reason}") and tab.is_disabled("Undo")
    expect range(tab, "Shipping desk", "Los Angeles") == "Tue 13:00 until 14:00"
    wait(10s)
  }

  enter(tab, "New meeting in Apia", "9-5")
  expect tab.count(css(".meeting")) == 5 and tab.is_disabled("Undo")
  enter(tab, "Shipping desk in Los Angeles", "9-17")
  expect length(tab) == "8 h"
}

test "an end that the clock skips prompts a choice, and nothing changes until it's made" {
  tab = open_tab("/")
  enter(tab, "All hands in Los Angeles", "14 Mar 1-2:30")
  expect tab.is_visible("There is no 02:30 in Los Angeles on Sun 14 Mar 2027")
  expect tab.has_text(css("dialog"), "When should the meeting end instead?")
  tab.click("Cancel")
  expect tab.is_disabled("Undo")

  enter(tab, "All hands in Los Angeles", "14 Mar 1-2:30")
  tab.click("03:30, after the change")
  expect range(tab, "All hands", "Los Angeles") == "Sun 01:00 until 03:30"
  expect length(tab) == "1 h 30 min"
}

test "a start and an end that are both repeated are asked about in turn" {
  set_time_limit(120s)
  tab = open_tab("/")
  (start, end, expected) = each(
    ("first", "first", "Sun 13:15 until 13:45"),
    ("first", "second", "Sun 13:15 until 14:45"),
    ("second", "second", "Sun 14:15 until 14:45"),
    ("second", "first", "Thu 03:00 until 04:00"),
  )

  enter(tab, "All hands in London", "31 Oct 1:15-1:45")
  tab.click("The {start} 01:15")
  expect tab.has_text(css("dialog"), "At which one does the meeting end?")
  expect tab.is_focused("Cancel")
  tab.click("The {end} 01:45")
  expect range(tab, "All hands", "Apia") == expected

  is_refused = (start, end) == ("second", "first")
  expect tab.is_disabled("Undo") == is_refused
  expect tab.screen().contains("the end isn't after the start") == is_refused
}

test "an end with no start time is refused wherever it's typed, and saves nothing" {
  tab = open_tab("/")
  for field in ["Shipping desk in Los Angeles", "New meeting in Los Angeles"] {
    for (typed, meant) in [
      ("Wed - 15:00", "Wed 15:00"),
      ("Thu 4 Mar - 4pm", "Thu 4 Mar 16:00"),
      ("Wed to 15:00", "Wed 15:00"),
    ] {
      enter(tab, field, typed)
      expect tab.is_disabled("Undo") and tab.has_text(css(".toasts"), "“{typed}” wasn't used.")
      expect tab.has_text(css(".toasts"), "type “{meant}”")
      wait(10s)
    }
  }

  tab.click("Shipping desk")
  tab.click("Move or call off dates")
  enter(tab, "New time in Los Angeles", "Wed - 15:00")
  expect tab.is_disabled("Move 1 meeting")
  expect tab.has_text(css("dialog [role=alert]"), "type “Wed 15:00”")
  tab.click("Cancel")

  enter(tab, "Shipping desk in Los Angeles", "Wed")
  expect range(tab, "Shipping desk", "Los Angeles") == "Wed 13:00 until 14:00"
  enter(tab, "Shipping desk in Los Angeles", "Wed 15:00")
  expect range(tab, "Shipping desk", "Los Angeles") == "Wed 15:00 until 16:00"
}

test "an evening range after a date needs its colons, since its start would be a year" {
  tab = open_tab("/")
  enter(tab, "All hands in London", "17 Mar 2000-2100")
  expect tab.is_disabled("Undo") and tab.value("Year") == "2027"
  expect tab.has_text(css(".toasts"), "type “17 Mar 20:00-21:00”")

  enter(tab, "All hands in London", each("17 Mar 20:00-21:00", "Wed 2000-2100"))
  expect range(tab, "All hands", "London") == "Wed 20:00 until 21:00"
}

test "a new meeting that's typed for January, in December's last week, shows its own week" {
  tab = open_tab("/")
  show_week(tab, "2027-12-27")
  enter(tab, "New meeting in London", "4 Jan 9-9:45")
  expect tab.is_visible("3 Jan – 9 Jan") and tab.value("Year") == "2028"
  expect tab.is_visible("Every Tuesday at 09:00, London time")
  expect range(tab, "Meeting", "Apia") == "Tue 22:00 until 22:45"
}
