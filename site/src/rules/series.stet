// When a meeting recurs. A series is kept as dates and times in its anchor city, and never as
// instants, so nothing that another city's clock does can move it there.
import json { Json }
import ./calendar { Day, Minute, SavedDay, Week, Weekday }
import ./clock { Clock, Instant, Reading, Resolution }
import ./office { OfficeId }

pub const max_turns = 4

pub type Repeat = weekly | fortnightly | monthly(Week)

// The times of day that a series takes in turn. Unless it's a rotation, there's just one.
pub type Turns = List<Minute> where 1 <= it.size <= max_turns

// Which of two instants stands for a time that the clock skips or repeats.
pub type Pick = earlier | later

// `day` is any one date of the series, on which it takes the first of its turns. It runs through
// every year, before that date as well as after. `picks` has the choices made so far, by date.
pub data Series {
  anchor: OfficeId,
  day: SavedDay,
  turns: Turns,
  repeat: Repeat = :weekly,
  picks: Map<Day, Pick> = Map(),
  called_off: List<Day> = [],
}

pub Repeat is Json
pub Pick is Json
pub Series is Json

// What becomes of one date of a series.
pub type Timing = at(Instant) | undecided | called_off

pub fn Series.weekday(self) -> Weekday { calendar.weekday_of(@day) }

pub fn Series.is_rotation(self) -> Bool { @turns.size > 1 }

pub fn Series.meets_on(self, day: Day) -> Bool {
  if calendar.weekday_of(day) != @weekday() { return false }
  match @repeat {
    :weekly => true
    :fortnightly => (day - @day) % 14 == 0
    :monthly(week) => week.holds(day)
  }
}

pub fn Series.days_in(self, year: Int) -> List<Day> {
  // No recurrence is left out, made up or listed twice.
  claim every day in result {
    calendar.year_start(year) <= day < calendar.year_start(year + 1)
  }

  claim every day in result { @meets_on(day) }
  claim every day in calendar.year_start(year)..calendar.year_start(year + 1) {
    if @meets_on(day) { result.has(day) }
  }

  claim every i in 1..result.size { result[i - 1] < result[i] }

  var days = List<Day>()
  for day in calendar.year_start(year)..calendar.year_start(year + 1) {
    if @meets_on(day) { days.push(day) }
  }

  days
}

pub fn Series.next_day(self, from: Day) -> Day {
  var day = from
  while not @meets_on(day) { day += 1 }
  day
}

pub fn Series.next_days(self, from: Day, count: Int) -> List<Day> {
  var days = List<Day>()
  for _ in 0..count {
    days.push(@next_day(days.last().map(day => day + 1) else from))
  }

  days
}

pub fn Series.turn_on(self, day: Day) -> Int {
  meetings_since = match @repeat {
    :weekly => (day - @day).floor_div(7)
    :fortnightly => (day - @day).floor_div(14)
    :monthly(_) => month_number(day) - month_number(@day)
  }

  meetings_since.floor_mod(@turns.size)
}

fn month_number(day: Day) -> Int {
  date = calendar.date_of(day)
  date.year * 12 + date.month
}

// What the anchor's clock should read when that date's meeting begins.
pub fn Series.reading_on(self, day: Day) -> Reading {
  claim result.day() == day and @turns.has(result.minute())

  Reading(day, @turns[@turn_on(day)])
}

// `clock` is the anchor's.
pub fn Series.timing_on(self, day: Day, clock: Clock) -> Timing {
  spec resolution = clock.resolve(@reading_on(day))

  // The series keeps its local time, unless that doesn't exist and someone has chosen another.
  claim if result is :at(instant) {
    clock.read(instant) == @reading_on(day) or (resolution is :skipped(_, _) and @picks.has(day))
  }

  // A choice that has been made is the one that's followed.
  claim if result is :at(instant)
      and resolution is (:repeated(earlier, later) | :skipped(earlier, later)) {
    instant == if @picks.get(day) == Pick.earlier { earlier } else { later }
  }

  // A skipped or repeated time is never guessed at, and nothing else is asked about.
  claim (result is :undecided)
    == (not @called_off.has(day) and resolution is not :once(_) and not @picks.has(day))
  claim (result is :called_off) == @called_off.has(day)

  if @called_off.has(day) { return :called_off }
  instant = settle(clock.resolve(@reading_on(day)), @picks.get(day)) else return :undecided
  :at(instant)
}

// This is none if there's a choice to make, and it hasn't been made.
pub fn settle(resolution: Resolution, pick: Pick?) -> Instant? {
  match resolution {
    :once(instant) => instant
    :repeated(earlier, later) | :skipped(earlier, later) => if (try pick) == :earlier {
      earlier
    } else {
      later
    }
  }
}

// Moves the meeting that's on `from` to a new date and time in the anchor city. The series follows
// it to that weekday, and any other turns keep their times and their order.
pub fn Series.move(edit self, from: Day, to: Reading, pick: Pick?) {
  claim @meets_on(to.day()) and @reading_on(to.day()) == to
  claim @picks.get(to.day()) == pick and not @called_off.has(to.day())
  claim @anchor == old @anchor and @turns.size == old @turns.size

  turn = @turn_on(from)
  day = to.day()
  @turns = [to.minute()] + @turns[turn + 1..] + @turns[..turn]
  @day = day
  if @repeat is :monthly(week) and not week.holds(day) { @repeat = :monthly(calendar.week_of(day)) }

  @called_off.retain(other => other != day)
  @picks = Map()
  if pick is some(made) { @picks[day] = made }
}

// Moves the meeting that's on `from` to exactly this instant, even if the anchor's clock shows
// that time twice.
pub fn Series.move_to_instant(edit self, from: Day, to: Instant, clock: Clock) {
  claim @meets_on(clock.read(to).day()) and @timing_on(clock.read(to).day(), clock) == :at(to)
  claim @anchor == old @anchor

  reading = clock.read(to)
  pick: Pick? = match clock.resolve(reading) {
    :repeated(earlier, _) => if to == earlier { Pick.earlier } else { Pick.later }
    else => none
  }

  @move(from, reading, pick)
}
