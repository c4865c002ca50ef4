// Days, weekdays and the days that come round every year. Nothing here knows about time zones.
import json { Json }
import time

pub const minutes_per_day = 24 * 60

pub const first_year = 2000
pub const last_year = 2099

// A date, as the number of days since 1 January 1970.
pub type Day = Int

// A date that can be saved. It has a margin round the years that can be shown, since a meeting in
// the first or last week may be in another year for some office.
pub type SavedDay = Int where 10_592 <= it <= 47_846, "must be from 1999 to 2100"

// A time of day, in minutes since midnight.
pub type Minute = Int where 0 <= it < minutes_per_day

pub table Weekday | label: Str  | short: Str {
  monday          | "Monday"    | "Mon"
  tuesday         | "Tuesday"   | "Tue"
  wednesday       | "Wednesday" | "Wed"
  thursday        | "Thursday"  | "Thu"
  friday          | "Friday"    | "Fri"
  saturday        | "Saturday"  | "Sat"
  sunday          | "Sunday"    | "Sun"
}

// Which of a month's Mondays, say, is meant.
pub type Week = first | second | third | fourth | last

pub type DayOfMonth = date(time.Day) | weekday(Week, Weekday)

// A day such as 1 June or the last Sunday of March.
pub data YearlyDay { month: time.Month, day: DayOfMonth }

pub Weekday is Json
pub Week is Json
pub DayOfMonth is Json
pub YearlyDay is Json

pub fn date_of(day: Day) -> time.Date { time.Date.from_day_number(day) }

pub fn year_of(day: Day) -> Int { date_of(day).year }

pub fn day_of(year: Int, month: Int, day: Int) -> Day? {
  date = try time.Date.of(year, month, day)
  date.day_number()
}

pub fn month_start(year: Int, month: Int) -> Day {
  claim date_of(result) == time.Date.of(year, month, 1)

  day_of(year, month, 1) else panic("there is no such month")
}

pub fn year_start(year: Int) -> Day {
  claim date_of(result) == time.Date.of(year, 1, 1)

  month_start(year, 1)
}

// 1 January 1970 was a Thursday.
pub fn weekday_of(day: Day) -> Weekday {
  // Day 4 was a Monday, and the weekdays follow in turn.
  claim (day - 4 - Int(result)) % 7 == 0

  Weekday.all[(day.floor_mod(7) + 3) % 7]
}

pub fn monday_of(day: Day) -> Day {
  claim weekday_of(result) == :monday and day - 7 < result <= day

  day - Int(weekday_of(day))
}

pub fn on_or_after(day: Day, weekday: Weekday) -> Day {
  claim weekday_of(result) == weekday and day <= result < day + 7

  day + (Int(weekday) - Int(weekday_of(day))).floor_mod(7)
}

// A fifth Monday is called the last, since most months have none.
pub fn week_of(day: Day) -> Week {
  claim result.holds(day)

  Week.all[(date_of(day).day - 1) / 7]
}

pub fn Week.holds(self, day: Day) -> Bool {
  spec of_month = date_of(day).day

  claim result == match self {
    :first => of_month <= 7
    :second => 8 <= of_month <= 14
    :third => 15 <= of_month <= 21
    :fourth => 22 <= of_month <= 28
    :last => time.days_in_month(date_of(day).year, date_of(day).month) - of_month < 7
  }

  date = date_of(day)
  if self == :last {
    return date.day + 7 > time.days_in_month(date.year, date.month)
  }

  (date.day - 1) / 7 == Int(self)
}

// A date that the month doesn't have that year, such as 29 February, is taken as its last day.
pub fn YearlyDay.in_year(self, year: Int) -> Day {
  spec of_month = result - month_start(year, @month) + 1
  spec last = time.days_in_month(year, @month)

  claim 1 <= of_month <= last and match @day {
    :date(date) => of_month == date or (date > last and of_month == last)
    :weekday(:last, weekday) => weekday_of(result) == weekday and of_month + 7 > last
    :weekday(week, weekday) => weekday_of(result) == weekday and (of_month - 1) / 7 == Int(week)
  }

  start = month_start(year, @month)
  length = time.days_in_month(year, @month)
  match @day {
    :date(date) => start + min(date, length) - 1
    :weekday(:last, weekday) => on_or_after(start + length - 7, weekday)
    :weekday(week, weekday) => on_or_after(start + 7 * Int(week), weekday)
  }
}

pub fn yearly(month: time.Month, date: time.Day) -> YearlyDay {
  YearlyDay { month, day: :date(date) }
}

pub fn the(week: Week, weekday: Weekday, month: time.Month) -> YearlyDay {
  YearlyDay { month, day: :weekday(week, weekday) }
}
