import ./cities { City }
import ./helpers { calling_off, day, reading, repeating, utc, weekly }
import ./office { OfficeId }

const apia = City.apia.clock()
const los_angeles = City.los_angeles.clock()
const mondays = weekly(OfficeId(1), "2027-01-11 09:00")

test "a time typed under another office is turned into the anchor's" {
  retimed = retime(mondays, mondays.day, apia, los_angeles, reading("2027-01-11 15:00"), none)
  expect retimed == weekly(OfficeId(1), "2027-01-12 12:00")
}

test "a skipped time under another office retimes the series to the time that's picked" {
  typed = reading("2027-03-14 02:30")
  expect retime(mondays, mondays.day, apia, los_angeles, typed, none) is none
  expect retime(mondays, mondays.day, apia, los_angeles, typed, Pick.later)
    == weekly(OfficeId(1), "2027-03-14 23:30")
}

test "a skipped time under the anchor is kept for the other dates" {
  typed = reading("2027-03-14 02:30")
  retimed =
    retime(mondays, mondays.day, los_angeles, los_angeles, typed, Pick.later) else panic("refused")
  expect retimed.timing_on(day("2027-03-14"), los_angeles) == :at(utc("2027-03-14 10:30"))
  expect retimed.timing_on(day("2027-03-21"), los_angeles) == :at(utc("2027-03-21 09:30"))
}

test "a new anchor takes the series over at its own day and time, with the dates called off" {
  plan = calling_off(mondays, "2027-02-01")
  expect reanchor(plan, plan.day, apia, City.los_angeles.office(OfficeId(2)))
    == calling_off(weekly(OfficeId(2), "2027-01-10 12:00"), "2027-01-31")
}

test "a weekday typed across the date line stays in the anchor's week" {
  cell = context(mondays, mondays.day, apia, los_angeles, 2027)
  expect entry.read_entry("Sun", cell).start == reading("2027-01-10 12:00")
  expect entry.read_entry("Thu 15:00", cell).start == reading("2027-01-14 15:00")
}

test "a monthly series goes by its planned date, when a choice has put the meeting before midnight" {
  santiago = City.santiago.clock()
  var plan = repeating(weekly(OfficeId(1), "2027-09-05 00:30"), :monthly(:first))
  plan.choose(reading("2027-09-05 00:30"), santiago, :earlier)

  // It's Saturday 23:30 in both Santiago and New York, and Sunday 04:30 in London.
  expect reanchor(
    plan,
    plan.day,
    santiago,
    City.new_york.office(OfficeId(2)),
  ) fails series.OtherDate { .. }
  anchored =
    reanchor(plan, plan.day, santiago, City.london.office(OfficeId(2))) else panic("refused")
  expect anchored.days_in(2027) == plan.days_in(2027)
}
