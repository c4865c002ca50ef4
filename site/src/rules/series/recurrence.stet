// Which dates a series meets on, and the time that it plans for each.
part of series

pub fn Series.weekday(self) -> Weekday { calendar.weekday_of(@day) }

// The only date within three days of this one that the series could meet on.
pub fn Series.nearest_weekday(self, day: Day) -> Day { calendar.on_or_after(day - 3, @weekday()) }

pub fn Series.is_rotation(self) -> Bool { @turns.size > 1 }

pub fn Series.meets_on(self, day: Day) -> Bool {
  claim result == match @repeat {
    :weekly => (day - @day).floor_mod(7) == 0
    :fortnightly => (day - @day).floor_mod(14) == 0
    :monthly(week) => (day - @day).floor_mod(7) == 0 and week.holds(day)
  }

  if calendar.weekday_of(day) != @weekday() { return false }
  match @repeat {
    :weekly => true
    :fortnightly => (day - @day) % 14 == 0
    :monthly(week) => week.holds(day)
  }
}

pub fn Series.days_in(self, year: Int) -> List<Day> {
  // No recurrence is left out, made up or listed twice.
  claim every day in result {
    calendar.year_start(year) <= day < calendar.year_start(year + 1)
  }

  claim every day in result { @meets_on(day) }
  claim every day in calendar.year_start(year)..calendar.year_start(year + 1) {
    if @meets_on(day) { result.has(day) }
  }

  claim every i in 1..result.size { result[i - 1] < result[i] }

  var days = List<Day>()
  for day in calendar.year_start(year)..calendar.year_start(year + 1) {
    if @meets_on(day) { days.push(day) }
  }

  days
}

pub fn Series.next_day(self, from: Day) -> Day {
  claim from <= result and @meets_on(result) and every day in from..result { not @meets_on(day) }

  var day = from
  while not @meets_on(day) { day += 1 }
  day
}

pub fn Series.previous_day(self, from: Day) -> Day {
  claim result <= from and @meets_on(result)
  claim every day in result + 1..=from { not @meets_on(day) }

  var day = from
  while not @meets_on(day) { day -= 1 }
  day
}

pub fn Series.next_days(self, from: Day, count: Int) -> List<Day> {
  var days = List<Day>()
  for _ in 0..count {
    days.push(@next_day(days.last().map(day => day + 1) else from))
  }

  days
}

pub fn Series.turn_on(self, day: Day) -> Int {
  meetings_since = match @repeat {
    :weekly => (day - @day).floor_div(7)
    :fortnightly => (day - @day).floor_div(14)
    :monthly(_) => month_number(day) - month_number(@day)
  }

  meetings_since.floor_mod(@turns.size)
}

// A rotation takes each of its turns in order, one at each meeting.
pub proof fn takes_turns(series: Series, day: Day, next: Day) {
  require match series.repeat {
    :weekly => next == day + 7
    :fortnightly => next == day + 14
    :monthly(_) => is_month_after(calendar.date_of(next), calendar.date_of(day))
  }

  claim series.turn_on(series.day) == 0
  claim if series.turn_on(day) returns turn and series.turn_on(next) returns following {
    following == (turn + 1) % series.turns.size
  }
}

spec fn is_month_after(later: time.Date, earlier: time.Date) -> Bool {
  if earlier.month == 12 {
    later.month == 1 and later.year == earlier.year + 1
  } else {
    later.month == earlier.month + 1 and later.year == earlier.year
  }
}

// The turns in the order that they're taken, beginning with that date's.
fn Series.turns_from(self, day: Day) -> Turns {
  turn = @turn_on(day)
  @turns[turn..] + @turns[..turn]
}

fn month_number(day: Day) -> Int {
  date = calendar.date_of(day)
  date.year * 12 + date.month
}

// What the anchor's clock should read when that date's meeting begins, unless it's moved.
pub fn Series.reading_on(self, day: Day) -> Reading {
  claim result.day() == day and @turns.has(result.minute())
  claim result.minute() == @turns[@turn_on(day)]

  Reading(day, @turns[@turn_on(day)])
}
