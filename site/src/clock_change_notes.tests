// What the page says when a clock change alters the length of a range that's typed.
import test_tabs { css, open_tab, wait }
import ./steps { enter, length, messages, pick_dates, range, show_week }

with test_tabs

test "a range across a clock change says how long it is, and that the other dates are too" {
  tab = open_tab("/")
  show_week(tab, "2027-03-29")
  enter(tab, "Server upgrades in Auckland", "1-4")
  expect length(tab) == "4 h"
    and range(tab, "Server upgrades", "Auckland") == "Sun 01:00 until 04:00"
  expect tab.is_visible(
    "Clocks in Auckland go back on 4 Apr, so “1-4” is 4 h and not 3 h. The meeting lasts 4 h, and the series' other dates do too."
  )

  wait(30s)
  enter(tab, "Server upgrades in Auckland", "4-7")
  expect length(tab) == "3 h" and messages(tab) == []

  tab.click("Today")
  enter(tab, "All hands in Los Angeles", "Sun 14 Mar 1-4")
  expect length(tab) == "2 h"
  expect tab.is_visible(
    "Clocks in Los Angeles go forward on 14 Mar, so “Sun 14 Mar 1-4” is 2 h and not 3 h. The meeting lasts 2 h, and the series' other dates do too."
  )
}

type Place = series | new_meeting | moved_meeting | dialog | dialog_for_run

test "wherever a range is typed, a clock change is named exactly when it alters the length" {
  set_time_limit(120s)
  place = each(Place.series, :new_meeting, :moved_meeting, :dialog, :dialog_for_run)

  // London skips 01:00 to 02:00 on 28 March, and repeats that hour on 31 October.
  cases: List<(Str, List<Str>, Str, Str)> = [
    ("27 Mar 23-3", [], "4 h", "3 h"),
    ("28 Mar 1:30-4", ["02:30, after the change"], "2 h 30 min", "1 h 30 min"),
    ("28 Mar 1:30-4", ["00:30, before the change"], "2 h 30 min", "2 h 30 min"),
    ("28 Mar 0-1:30", ["00:30, before the change"], "1 h 30 min", "30 min"),
    ("31 Oct 0:30-3:30", [], "3 h", "4 h"),
    ("31 Oct 1:15-1:45", ["The first 01:15", "The second 01:45"], "30 min", "1 h 30 min"),
    ("31 Oct 2-5", [], "3 h", "3 h"),
  ]

  (typed, choices, gap, lasts) = cases[each(0..cases.size)]
  (week, next, change) = if typed.contains("Mar") {
    ("2027-03-22", "Wed 31 Mar", "forward on 28 Mar")
  } else {
    ("2027-10-25", "Wed 3 Nov", "back on 31 Oct")
  }

  tab = open_tab("/")
  show_week(tab, week)
  tab.click("All hands")
  if place is (:moved_meeting | :dialog | :dialog_for_run) { tab.click("Move or call off dates") }
  if place == :dialog_for_run { tab.type("Through", next) }
  if place == :moved_meeting {
    enter(tab, "New time in London", "15")
    tab.click("Move 1 meeting")
    wait(10s)
  }

  (field, outcome) = match place {
    :series => ("All hands", "The meeting lasts {lasts}, and the series' other dates do too.")
    :new_meeting =>
      ("New meeting", "The meeting lasts {lasts}, and the series' other dates do too.")
    :moved_meeting => ("All hands", "Only this meeting lasts {lasts}.")
    :dialog => ("New time", "This one will last {lasts}.")
    :dialog_for_run => ("New time", "The 2 that move will last {lasts}.")
  }

  enter(tab, "{field} in London", typed)
  for choice in choices { tab.click(choice) }
  said = (messages(tab) + tab.texts(css(".outcome"))).join(" ")
  if gap == lasts {
    expect not said.contains("Clocks")
  } else {
    expect said.contains(
      "Clocks in London go {change}, so “{typed}” is {lasts} and not {gap}. {outcome}"
    )
  }
}

test "the message of a clock change doesn't speak for meetings that keep their own length" {
  tab = open_tab("/")
  tab.click("Server upgrades")
  tab.click("Move or call off dates")
  enter(tab, "New time in Auckland", "5-6:30")
  tab.click("Move 1 meeting")
  wait(10s)

  // A move that has no room gives nothing a length.
  enter(tab, "Server upgrades in Auckland", "4 Apr 1-4")
  expect messages(tab).map(it => it.contains("Nothing was moved.")) == [true]

  show_week(tab, "2027-03-29")
  enter(tab, "Server upgrades in Auckland", "1-4")
  expect tab.has_text(
    css(".toasts"),
    "other dates do too, unless they were moved with a length of their own.",
  )
}

test "a range that a clock change makes too long names that change" {
  tab = open_tab("/")
  enter(tab, "All hands in London", "30 Oct 23-7")
  expect tab.is_disabled("Undo")
  expect tab.has_text(
    css(".toasts"),
    "longer than 8 hours. Clocks in London go back on 31 Oct, so “30 Oct 23-7” is 9 h and not 8 h.",
  )
}

test "the move dialog names a clock change for as long as it keeps the length that came of it" {
  tab = open_tab("/")
  show_week(tab, "2027-03-29")
  tab.click("Server upgrades")
  tab.click("Move or call off dates")
  for typed in ["1-4", "11 Apr"] {
    enter(tab, "New time in Auckland", typed)
    expect tab.texts(css(".outcome")) == [
      "Clocks in Auckland go back on 4 Apr, so “1-4” is 4 h and not 3 h. This one will last 4 h.",
    ]
  }

  enter(tab, "New time in Auckland", "1-4")
  expect tab.texts(css(".outcome")) == ["This one will last 3 h."]
}

test "a click that ends an entry confirms it, unless there's a clock change to read of first" {
  (typed, is_moved) = each(("4-7", true), ("1-4", false))
  tab = open_tab("/")
  show_week(tab, "2027-03-29")
  tab.click("Server upgrades")
  tab.click("Move or call off dates")
  enter(tab, "New time in Auckland", "9")
  tab.type("New time in Auckland", typed)
  tab.click("Move 1 meeting")
  expect tab.is_visible(css("dialog.move")) == not is_moved
  if not is_moved {
    expect tab.has_text(css(".outcome"), "Clocks in Auckland go back")
    wait(2s)
    tab.click("Move 1 meeting")
  }

  expect tab.count(css(".meeting .moved")) == 1
}

test "a moved meeting alone takes the length that a chosen start gives, as one step of Undo" {
  tab = open_tab("/")
  show_week(tab, "2027-03-22")
  pick_dates(tab, "All hands", "Wed 24 Mar")
  enter(tab, "New time in London", "Thu")
  tab.click("Move 1 meeting")
  wait(10s)

  enter(tab, "All hands in London", "28 Mar 1:30-3")
  tab.click("02:30, after the change")
  expect range(tab, "All hands", "Apia") == "Sun 14:30 until 15:00" and length(tab) == "1 h"
  expect messages(tab) == [
    "Clocks in London go forward on 28 Mar, so “28 Mar 1:30-3” is 30 min and not 1 h 30 min. Only this meeting lasts 30 min.",
  ]

  tab.click("Undo")
  expect range(tab, "All hands", "London") == "Thu 14:00 until 15:00"
}
