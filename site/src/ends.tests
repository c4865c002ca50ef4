// The ends that the page shows. Its columns are Apia, Auckland, London, Los Angeles and Pago Pago.
import test_tabs { css, open_tab }
import ./steps { ends, enter, length, show_week, times }

with test_tabs

test "each cell gives its end, with the weekday if that's another date, until it's called off" {
  tab = open_tab("/")
  expect ends(tab, 4) == ["until 12:00", "until 12:00", "until 23:00", "until 15:00", "until 12:00"]

  enter(tab, "Finance check-in in Apia", "12")
  expect length(tab) == "1 h"
  expect times(tab, "Finance check-in")[2] == "Wed 23:00" and ends(tab, 4)[2] == "until Thu 00:00"

  tab.click("Move or call off dates")
  expect tab.texts(css(".cell .until")) == ends(tab, 4)
  tab.click("Call off instead")
  expect ends(tab, 4) == []
}

test "the ends follow the Length, and a date that needs a choice has none" {
  tab = open_tab("/")
  tab.type("Length", "4 h")
  expect ends(tab, 1)[1..4] == ["until 14:00", "until Mon 01:00", "until 17:00"]
  show_week(tab, "2027-03-29")
  expect ends(tab, 5) == []
}
