// Adding, changing and removing offices, and the order of their columns.
import json
import test_tabs { BrowserTab, css, open_tab, role }
import ./rules/cities { City }
import ./rules/office { OfficeId }
import ./steps { add_office, columns, enter, notes, reload_with, show_week, times }

with test_tabs

test "a listed city fills in the form, and takes its place among the columns" {
  tab = open_tab("/")
  tab.click("Add office")
  enter(tab, "Office name", "riy")
  expect tab.is_checked("Sunday") and not tab.is_checked("Friday")
  tab.click("Save office")
  expect columns(tab) == ["Apia", "Auckland", "Riyadh", "London", "Los Angeles", "Pago Pago"]
  enter(tab, "All hands in Riyadh", "Sun 10")
  expect notes(tab, 3)[2..4] == ["7 Mar In hours", "7 Mar Weekend"]
}

// The offices that have a date line on their left, in the row of All hands.
fn date_lines(tab: BrowserTab) -> List<Text> {
  columns(tab).filter(
    office => tab.count(
      css(".meeting:nth-of-type(3) .date-line [aria-label='All hands in {office}']")
    ) == 1
  )
}

test "Sydney comes before Brisbane, even if it was added or saved after it" {
  tab = open_tab("/")
  for city in ["Brisbane", "Sydney"] { add_office(tab, city) }
  enter(tab, "All hands in London", "13")
  expect columns(tab)[..5] == ["Apia", "Auckland", "Sydney", "Brisbane", "London"]
  expect times(tab, "All hands")[2..4] == ["Thu 00:00", "Wed 23:00"]
    and date_lines(tab) == ["Brisbane"]

  offices = [City.brisbane.office(OfficeId(1)), City.sydney.office(OfficeId(2))]
  reload_with(tab, "\{\"offices\":{json.encode(offices)},\"meetings\":[],\"next_id\":3}")
  expect columns(tab) == ["Sydney", "Brisbane"]
}

test "Chicago comes before Mexico City all year, though their clocks agree in the winter" {
  tab = open_tab("/")
  for city in ["Mexico City", "Chicago"] { add_office(tab, city) }
  show_week(tab, "2027-06-07")
  enter(tab, "All hands in Chicago", "Thu 0:30")
  expect columns(tab)[3..5] == ["Chicago", "Mexico City"]
  expect times(tab, "All hands")[3..5] == ["Thu 00:30", "Wed 23:30"]
    and date_lines(tab) == ["Mexico City"]
  show_week(tab, "2027-01-04")
  expect columns(tab)[3..5] == ["Chicago", "Mexico City"]
}

test "a listed city that's typed out, and never picked, still gets its clock" {
  tab = open_tab("/")
  tab.click("Add office")
  tab.type("Office name", "sao paulo")
  tab.click("Save office")
  expect tab.value("All hands in São Paulo") == "Wed 11:00"
}

test "a listed city that's typed over another gets its own clock" {
  tab = open_tab("/")
  tab.click("Add office")
  for city in ["Tokyo", "Berlin"] { tab.type("Office name", city) }
  tab.click("Save office")
  expect tab.value("All hands in Berlin") == "Wed 15:00"
}

test "picking a listed city keeps a holiday that was already entered" {
  tab = open_tab("/")
  tab.click("Add office")
  tab.click("Add a holiday")
  tab.type("Holiday 1: name", "Regatta")
  enter(tab, "Office name", "Berlin")
  expect tab.is_visible("Holiday 1: name") and tab.value("Holiday 1: name") == "Regatta"
}

test "the city that's named last fills in all of the form that wasn't entered by hand" {
  tab = open_tab("/")
  tab.click("Add office")
  tab.type("Office name", each("", "Riyadh", "Sydney"))

  is_edited = each(false, true)
  if is_edited {
    tab.click("Saturday")
    tab.type("Work starts", "08:00")
    tab.click("Add a holiday")
    tab.type("Holiday {tab.count(css(".holiday"))}: name", "Regatta")
  }

  had_sunday = tab.is_checked("Sunday")
  is_picked = each(false, true)
  if is_picked { enter(tab, "Office name", "chic") } else { tab.type("Office name", "chicago") }

  expect tab.value("Office name") == "Chicago"
  expect ["Standard offset", "Back: month", "Work starts"].map(field => tab.value(field))
    == ["-360", "11", if is_edited { "480" } else { "540" }]
  expect tab.is_checked("Saturday") == is_edited
    and tab.is_checked("Sunday") == (is_edited and had_sunday)

  holidays = List.filled_by(tab.count(css(".holiday")), i => tab.value("Holiday {i + 1}: name"))
  expect holidays.size == if is_edited { 7 } else { 6 }
  expect holidays.has("Thanksgiving") and holidays.has("Regatta") == is_edited
}

test "an office can be entered by hand, with a half-hour change of its clocks" {
  tab = open_tab("/")
  tab.click("Add office")
  tab.type("Office name", "Lord Howe")
  tab.type("Standard offset", "UTC+10:30")
  tab.click("The clocks change in summer")
  for (label, month) in [("Forward", "Oct"), ("Back", "Apr")] {
    tab.type("{label}: week", "First")
    tab.type("{label}: month", month)
    tab.type("{label}: time", "02:00")
  }

  tab.type("Size of the change", "30 min")
  tab.click("Save office")
  expect times(tab, "Monday kickoff")[2] == "Mon 08:00"
  enter(tab, "Monday kickoff in Lord Howe", "3 Oct 2:15")
  expect tab.texts(css(".option button")) == ["01:45, before the change", "02:45, after the change"]
}

test "changing the anchor's clock keeps the series' time there, and moves everyone else" {
  tab = open_tab("/")
  tab.click("Edit Apia")
  tab.type("Standard offset", "UTC+14")
  tab.click("Save office")
  expect times(tab, "Monday kickoff")[..2] == ["Mon 10:00", "Mon 09:00"]
}

test "working days, hours and holidays all count on the office's own date" {
  tab = open_tab("/")
  tab.click("Edit Pago Pago")
  tab.click("Sunday")
  tab.type("Work starts", "10:30")
  tab.click("Add a holiday")
  tab.type("Holiday 7: name", "Regatta")
  tab.type("Holiday 7: month", "Mar")
  tab.type("Holiday 7: day", "2")
  tab.click("Add a holiday")
  tab.type("Holiday 8: name", "Moving day")
  tab.click("Holiday 8: every year")
  tab.type("Holiday 8: date", "2027-03-03")
  tab.click("Remove holiday 1")
  tab.click("Save office")
  expect [1, 2, 4].map(row => notes(tab, row)[4])
    == ["28 Feb Early", "2 Mar Holiday", "3 Mar Holiday"]
}

test "a new meeting without a day is on its office's first working day" {
  tab = open_tab("/")
  tab.click("Edit London")
  tab.click("Monday")
  tab.click("Save office")
  enter(tab, "New meeting in London", "9")
  expect times(tab, "Meeting")[2] == "Tue 09:00"
}

test "an office that another tab removes comes back when its open form is saved" {
  (first, second) = (open_tab("/"), open_tab("/"))
  first.click("Edit Pago Pago")
  first.type("Office name", "Tutuila")
  second.click("Edit Pago Pago")
  second.click("Remove this office")
  first.click("Save office")
  expect columns(second) == ["Apia", "Auckland", "London", "Los Angeles", "Tutuila"]
}

test "saving a form doesn't erase a holiday that another tab has added meanwhile" {
  (first, second) = (open_tab("/"), open_tab("/"))
  first.click("Edit London")
  first.type("Work starts", "08:00")
  second.click("Edit London")
  second.click("Add a holiday")
  second.type("Holiday 7: name", "Regatta")
  second.click("Save office")
  first.click("Save office")
  second.click("Edit London")
  expect second.is_visible("Holiday 7: name") and second.value("Holiday 7: name") == "Regatta"
}

test "a form asks before it replaces any change that another tab has made to its office" {
  (first, second) = (open_tab("/"), open_tab("/"))
  first.click("Edit London")
  first.type("Office name", "Leeds")

  office = each("London", "Apia")
  second.click("Edit {office}")
  (field, text) = each(("Office name", "York"), ("Back: month", "Nov"), ("Work ends", "18:00"))
  if office == "Apia" { second.click("The clocks change in summer") }
  second.type(field, text)
  second.click("Save office")
  theirs = second.stored(:local, "board")

  first.click("Save office")
  expect first.is_visible("London has been changed in another tab") == (office == "London")
  if office == "London" {
    first.click("Keep editing")
    expect second.stored(:local, "board") == theirs and first.value("Office name") == "Leeds"
    first.click("Save office")
    first.click("Save anyway")
  }

  expect columns(second)[2] == "Leeds" and not first.is_visible(role(:dialog))
}

test "a mistake keeps the form open until it's mended" {
  tab = open_tab("/")
  tab.click("Edit London")
  tab.type("Work ends", "08:00")
  tab.click("Save office")
  expect tab.is_visible("The working day has to end after it starts.")
  tab.type("Work ends", "14:30")
  expect not tab.is_visible("The working day has to end after it starts.")
  tab.click("Save office")
  expect notes(tab, 3)[2] == "3 Mar Late"
}

test "Escape asks before it drops a half-filled form, and the next form starts afresh" {
  tab = open_tab("/")
  tab.click("Edit London")
  tab.type("Office name", "Leeds")
  tab.press("escape")
  tab.click("Keep editing")
  expect tab.value("Office name") == "Leeds"
  tab.press("escape")
  tab.click("Discard")
  tab.click("Edit London")
  expect tab.value("Office name") == "London"
  tab.press("escape")
  expect not tab.is_visible(role(:dialog))
}

test "an office can be removed once it anchors nothing" {
  tab = open_tab("/")
  tab.click("Edit London")
  expect tab.is_disabled("Remove this office")
    and tab.has_text(role(:dialog), "anchor of All hands")
  tab.click("Cancel")
  tab.click("Anchor All hands in Apia")
  tab.click("Edit London")
  tab.click("Remove this office")
  expect times(tab, "All hands") == ["Thu 03:00", "Thu 03:00", "Wed 06:00", "Wed 03:00"]
}
