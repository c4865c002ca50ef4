// What the table shows, and choosing its week.
import test_tabs { BrowserTab, css, open_tab }
import ./rules/cities { City }
import ./rules/helpers { board_with }
import ./steps { ends, enter, length, notes, show_week, store_board, times }

with test_tabs

test "the first screen has this week's meetings in every office's own day and time" {
  tab = open_tab("/")
  expect tab.is_visible("1 Mar – 7 Mar")
  expect tab.texts(css("th.office small"))
    == ["UTC+13", "UTC+13 summer time", "UTC", "UTC−8", "UTC−11"]
  expect times(tab, "Monday kickoff")
    == ["Mon 10:00", "Mon 10:00", "Sun 21:00", "Sun 13:00", "Sun 10:00"]
  expect notes(tab, 1) == [
    "1 Mar In hours",
    "1 Mar In hours",
    "28 Feb Not attending",
    "28 Feb Weekend",
    "28 Feb Weekend",
  ]
}

test "each change of the clocks is marked, and leads to the week after it" {
  tab = open_tab("/")
  expect tab.count(css(".jump")) == 6
  tab.click("Sun 14 Mar: Los Angeles goes forward.")
  expect tab.is_visible("15 Mar – 21 Mar")
    and tab.texts(css("th.office small"))[3] == "UTC−7 summer time"
  tab.click("Previous week")
  expect tab.texts(css("th.office small"))[3] == "UTC−8"
}

test "the dashed line is where the date changes along a row" {
  tab = open_tab("/")
  expect tab.texts(css(".meeting:nth-of-type(1) .date-line small")) == ["28 Feb Not attending"]
  enter(tab, "Monday kickoff in Apia", "22:00")
  expect tab.texts(css(".meeting:nth-of-type(1) .date-line small")) == ["28 Feb Weekend"]
}

test "a change of the clocks is marked at its own place in the year" {
  tab = open_tab("/")
  track = tab.bounding_box("Week of the year")
  mark = tab.bounding_box("Sun 7 Nov: Los Angeles goes back.")

  // The track has 53 weeks from 28 December, and 7 November is 314 days into them.
  expect (mark.x + mark.width / 2.0 - track.x - track.width * 314.0 / 371.0).abs() < 1.0
}

test "the slider reaches both ends of the year without leaving it" {
  tab = open_tab("/")
  tab.type("Week of the year", "0")
  expect tab.is_visible("28 Dec – 3 Jan") and tab.value("Year") == "2027"
  tab.type("Week of the year", "52")
  expect tab.is_visible("27 Dec – 2 Jan") and tab.value("Year") == "2027"
  tab.click("Next week")
  expect tab.value("Year") == "2028"
  tab.click("Today")
  expect tab.is_visible("1 Mar – 7 Mar")
}

test "on a phone every office's time is in view, and nothing runs off the side" {
  tab = open_tab("/")
  tab.resize(360, 740)
  for report in ["Through the year", "Around the clock", "Fair rotation"] {
    tab.click(report)
    expect not tab.overflows_horizontally(css("html"))
  }

  expect tab.bounding_boxes(css(".time")).all(box => box.x + box.width <= 360.0)
}

// The button is always drawn, but the last column's heading covers it when that's in view.
fn shows_more(tab: BrowserTab) -> Bool {
  (button, last) = (tab.bounding_box(css(".more button")), tab.bounding_box(css(".corner.year")))
  button.x + button.width <= min(last.x, 1280.0)
}

test "the table says that there are more columns, for just as long as some lie to the right" {
  tab = open_tab("/")
  expect not tab.overflows_horizontally(css("#meetings")) and not shows_more(tab)
  store_board(tab, board_with(City.all[..12], "2027-01-11 10:00"))

  // Each press goes half a screen, and the 12 offices take two screens.
  for _ in 0..2 {
    expect shows_more(tab)
    tab.click(css(".more button"))
  }

  last = tab.bounding_box(css(".outlook"))
  expect not shows_more(tab) and last.x + last.width <= 1280.0
  tab.resize(360, 740)
  expect not tab.is_visible(css(".more button"))
}

test "the first and last weeks that can be shown take an entry, and go no further" {
  tab = open_tab("/")
  tab.click("Fair rotation")
  for (year, week, step, title) in [
    ("2000", "1999-12-27", "Previous week", "27 Dec – 2 Jan"),
    ("2099", "2099-12-28", "Next week", "28 Dec – 3 Jan"),
  ] {
    tab.type("Year", year)
    show_week(tab, week)
    tab.click(step)
    enter(tab, "Monday kickoff in Pago Pago", "11")
    expect tab.is_visible(title) and times(tab, "Monday kickoff")[0] == "Mon 11:00"
  }
}

test "clicking and typing at random never breaks the page" {
  set_time_limit(120s)
  open_tab("/").run_random_steps(80)
}

test "each cell gives its end, with the weekday if that's another date, until it's called off" {
  tab = open_tab("/")
  expect ends(tab, 4) == ["until 12:00", "until 12:00", "until 23:00", "until 15:00", "until 12:00"]

  enter(tab, "Finance check-in in Apia", "12")
  expect length(tab) == "1 h"
  expect times(tab, "Finance check-in")[2] == "Wed 23:00" and ends(tab, 4)[2] == "until Thu 00:00"

  tab.click("Move or call off dates")
  expect tab.texts(css(".cell .until")) == ends(tab, 4)
  tab.click("Call off instead")
  expect ends(tab, 4) == []
}

test "the ends follow the Length, and a date that needs a choice has none" {
  tab = open_tab("/")
  tab.type("Length", "4 h")
  expect ends(tab, 1)[1..4] == ["until 14:00", "until Mon 01:00", "until 17:00"]
  show_week(tab, "2027-03-29")
  expect ends(tab, 5) == []
}
