import ./helpers { day }

expect SavedDay.of(day("1999-01-01")) is not none and SavedDay.of(day("1998-12-31")) is none
expect SavedDay.of(day("2100-12-31")) is not none and SavedDay.of(day("2101-01-01")) is none

expect the(:second, :sunday, 3).in_year(2027) == day("2027-03-14")
expect the(:first, :monday, 3).in_year(2027) == day("2027-03-01")
expect the(:last, :sunday, 10).in_year(2027) == day("2027-10-31")
expect the(:last, :sunday, 2).in_year(2032) == day("2032-02-29")
expect yearly(2, 29).in_year(2027) == day("2027-02-28")

test "weekdays agree with the standard library's" (any_day: SavedDay) {
  expect Int(weekday_of(any_day)) + 1 == date_of(any_day).weekday()
  expect monday_of(any_day) == date_of(any_day).monday().day_number()
}

test "a yearly weekday is in its month and its week" (
  week: Week,
  weekday: Weekday,
  month: time.Month,
  near: SavedDay,
) {
  found = the(week, weekday, month).in_year(year_of(near))
  expect weekday_of(found) == weekday and week.holds(found) and date_of(found).month == month
}
