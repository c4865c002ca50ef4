// The report “Around the clock”, and picking an hour there.
import test_tabs { BrowserTab, css, open_tab }
import ./steps { add_office, enter, show_week, times }

with test_tabs

test "each hour of the anchor's day shows everyone's time, and a click moves the meeting there" {
  tab = open_tab("/")
  tab.click("Shipping desk")
  tab.click("Around the clock")
  expect tab.texts(css(".hour[aria-pressed=true] span")) == ["10", "10", "13", "10"]
  expect tab.texts(css(".hour .midnight")) == ["Tue", "Wed", "Wed", "Tue"]

  // Los Angeles works from 9 to 17, and the three others from its 12 to its 20.
  expect tab.texts(css(".hour small")).join("") == "000000000111444443330000"
  expect tab.texts(css(".hour span:nth-child(3)[data-verdict=early]")) == ["7", "8"]
  tab.double_click("Move to Tue 16:00 in Los Angeles, which suits 4")
  expect times(tab, "Shipping desk")
    == ["Wed 13:00", "Wed 13:00", "Wed 00:00", "Tue 16:00", "Tue 13:00"]
  tab.click("Undo")
  expect tab.is_disabled("Undo")
}

test "each hour is judged at the meeting's length" {
  tab = open_tab("/")
  tab.click("Shipping desk")
  tab.type("Length", "3 h")
  tab.click("Around the clock")

  // It can now start from 9 to 14 in Los Angeles, and for the three others from its 12 to its 17.
  expect tab.texts(css(".hour small")).join("") == "000000000111444333000000"
  expect tab.texts(css(".hour span:nth-child(3)[data-verdict=in_hours]"))
    == ["9", "10", "11", "12", "13", "14"]
}

test "a day on which the clocks go back has 25 hours, once its meeting is decided" {
  tab = open_tab("/")
  tab.click("Server upgrades")
  tab.click("Around the clock")
  show_week(tab, "2027-03-29")
  expect tab.count(css(".hour")) == 0 and tab.has_text(css(".contents"), "waiting for a choice")
  enter(tab, "Server upgrades in Auckland", "12:30")
  expect tab.texts(css(".hour span:first-child"))[..5]
    == ["Sun :30", "1 :30", "2 :30", "2 :30", "3 :30"]
  expect tab.count(css(".hour")) == 25

  tab.click(css(".hour:nth-of-type(4)"))
  expect times(tab, "Server upgrades")[1..3] == ["Sun 02:30", "Sat 15:30"]
}

fn open_with_meeting_in(city: Str, start: Str) -> BrowserTab {
  tab = open_tab("/")
  add_office(tab, city)
  enter(tab, "New meeting in {city}", start)
  tab
}

test "the hours are headed by their own date, when a choice has put the meeting before midnight" {
  tab = open_with_meeting_in("Santiago", "Sun 5 Sep 0:30")
  tab.click("23:30, before the change")
  tab.click("Around the clock")
  expect tab.has_text(css(".contents p"), "one instant of Sat 4 Sep in Santiago")
}

test "the heading has the weekday of every hour under it, whatever was chosen" {
  (city, start) = each(
    ("Santiago", "Sun 5 Sep 0:30"),
    ("Santiago", "Sat 3 Apr 23:30"),
    ("Cairo", "Fri 30 Apr 0:30"),
  )

  tab = open_with_meeting_in(city, start)
  tab.click(css(".option:nth-child({each(1, 2)}) button"))
  tab.click("Around the clock")
  weekday = tab.texts(css(".contents p"))[0].split(' ').list()[6]
  expect tab.count(css(".hour[aria-label^='Move to {weekday} ']")) == tab.count(css(".hour")) > 22
}
