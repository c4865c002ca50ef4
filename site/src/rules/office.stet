// An office, and how a call suits it. Everything here goes by the office's own clock and date.
import json { Json }
import ./calendar { Day, Minute, SavedDay, Weekday, YearlyDay, minutes_per_day }
import ./clock { Clock, Instant, Reading }

const night_begins = 23 * 60
const night_ends = 7 * 60

// A minute of the night is this many times as much strain as any other minute.
const night_weight = 3

// A call on a weekend adds this much strain, which is more than the middle of a night does.
const weekend_strain = 24 * 60

pub type OfficeId = distinct Int

// How long a call lasts, in minutes.
pub type Length = Int where 1 <= it <= 8 * 60

pub type Closing = Int where 0 < it <= minutes_per_day
pub data Hours { opens: Minute, closes: Closing } where opens < closes

pub type HolidayDate = yearly(YearlyDay) | once(SavedDay)
pub data Holiday { name: Text, date: HolidayDate }

pub data Office {
  key id: OfficeId,
  name: Text,
  clock: Clock,
  workdays: List<Weekday> = [:monday, :tuesday, :wednesday, :thursday, :friday],
  hours: Hours = Hours { opens: 9 * 60, closes: 17 * 60 },
  holidays: List<Holiday> = [],
}

pub Hours is Json
pub HolidayDate is Json
pub Holiday is Json
pub Office is Json

// Of two verdicts, the later is the one to point out.
pub table Verdict | label: Str {
  in_hours        | "In hours"
  early           | "Early"
  late            | "Late"
  night           | "Night"
  weekend         | "Weekend"
  holiday         | "Holiday"
}

// What an office's clock reads in a call's first minute and in its last.
pub data Span { first: Reading, last: Reading }

pub fn Holiday.falls_on(self, day: Day) -> Bool {
  match @date {
    :yearly(yearly) => yearly.in_year(calendar.year_of(day)) == day
    :once(only) => only == day
  }
}

pub fn Office.works_on(self, day: Day) -> Bool { @workdays.has(calendar.weekday_of(day)) }

pub fn Office.has_holiday(self, day: Day) -> Bool { @holidays.any(it => it.falls_on(day)) }

pub fn Office.holiday_in(self, span: Span) -> Holiday? {
  @holidays.first_where(it => it.falls_on(span.first.day()) or it.falls_on(span.last.day()))
}

pub fn Office.span(self, start: Instant, length: Length) -> Span {
  claim result.first == @clock.read(start) and result.last == @clock.read(start.plus(length - 1))

  Span { first: @clock.read(start), last: @clock.read(start.plus(length - 1)) }
}

pub fn Office.is_weekend(self, span: Span) -> Bool {
  claim result == not (@works_on(span.first.day()) and @works_on(span.last.day()))

  not @works_on(span.first.day()) or not @works_on(span.last.day())
}

// A call that runs past midnight is judged by both of its dates.
pub fn Office.judge(self, start: Instant, length: Length) -> Verdict {
  spec first = @clock.read(start)
  spec last = @clock.read(start.plus(length - 1))
  spec is_working = @works_on(first.day()) and @works_on(last.day())
  spec is_holiday = @has_holiday(first.day()) or @has_holiday(last.day())

  claim (result == :weekend) == not is_working
  claim (result == :holiday) == (is_working and is_holiday)

  // Nobody is told that a call suits them when it begins or ends outside their working day.
  claim (result == :in_hours)
    == (is_working
      and not is_holiday
      and first.day() == last.day()
      and @hours.opens <= first.minute() < @hours.closes
      and @hours.opens <= last.minute() < @hours.closes)

  // Any other call is at night exactly when some of it is between 23:00 and 07:00.
  claim if result is (:early | :late | :night) {
    (result == :night)
      == not (first.day() == last.day()
        and 7 * 60 <= first.minute() < 23 * 60
        and 7 * 60 <= last.minute() < 23 * 60)
  }

  span = @span(start, length)
  if @is_weekend(span) { return :weekend }
  if @has_holiday(span.first.day()) or @has_holiday(span.last.day()) { return :holiday }

  (from, to) = span.minutes()
  if @hours.opens <= from and to <= @hours.closes { return :in_hours }
  if night_between(from, to) > 0 { return :night }
  (opens, _) = @hours.nearest(from, to)
  if from < opens { :early } else { :late }
}

// What a call costs an office, in minutes: how far it stretches the nearest working day, with the
// night counting for more. Holidays are left out, since moving a whole series is no cure for one.
pub fn Office.strain(self, span: Span) -> Int {
  claim result
    == min(@stretch(span, 0), min(@stretch(span, -1), @stretch(span, 1)))
      + if @is_weekend(span) { 24 * 60 } else { 0 }

  // A call is free exactly when it's within the hours of one working day.
  claim (result == 0)
    == (not @is_weekend(span)
      and span.first.day() == span.last.day()
      and @hours.opens <= span.first.minute() < @hours.closes
      and @hours.opens <= span.last.minute() < @hours.closes)

  (from, to) = span.minutes()
  (opens, closes) = @hours.nearest(from, to)
  stretch = weigh(from, opens) + weigh(closes, to)
  if @is_weekend(span) { stretch + weekend_strain } else { stretch }
}

// How far a call stretches the working day that's so many days after its own date.
spec fn Office.stretch(self, span: Span, days: Int) -> Int {
  (from, to) =
    (min(span.first.minutes, span.last.minutes), max(span.first.minutes, span.last.minutes) + 1)
  midnight = from.floor_div(24 * 60) * 24 * 60
  weighed(from - midnight, days * 24 * 60 + @hours.opens)
    + weighed(days * 24 * 60 + @hours.closes, to - midnight)
}

// The minutes that a call covers, counted from the midnight before it. If the clocks go back
// during a call, its last minute may read less than its first.
fn Span.minutes(self) -> (Int, Int) {
  earliest = Reading { minutes: min(@first.minutes, @last.minutes) }
  (earliest.minute(), earliest.minute() + (@last.minutes - @first.minutes).abs() + 1)
}

// The opening and closing of the working day that a call stretches the least. That may be
// yesterday's or tomorrow's.
fn Hours.nearest(self, from: Int, to: Int) -> (Int, Int) {
  days = [0, -1, 1].map(day => (@opens + day * minutes_per_day, @closes + day * minutes_per_day))
  days.min_by(((opens, closes)) => weigh(from, opens) + weigh(closes, to)) else panic("no days")
}

fn weigh(from: Int, to: Int) -> Int {
  claim result == weighed(from, to) by { weighs_by_nights(from, to) }

  if from >= to { 0 } else { to - from + (night_weight - 1) * night_between(from, to) }
}

// A stretch of time, taken a minute at a time.
spec fn weighed(from: Int, to: Int) -> Int {
  decreases max(to - from, 0)

  if from >= to { return 0 }
  weighed(from, to - 1) + if 7 * 60 <= (to - 1).floor_mod(24 * 60) < 23 * 60 { 1 } else { 3 }
}

proof fn weighs_by_nights(from: Int, to: Int) {
  decreases max(to - from, 0)
  claim if from <= to {
    weighed(from, to) == to - from + 2 * (nights(to) - nights(from))
  }

  if from < to { weighs_by_nights(from, to - 1) }
}

spec fn nights(minutes: Int) -> Int {
  minute = minutes.floor_mod(24 * 60)
  minutes.floor_div(24 * 60) * 8 * 60 + min(minute, 7 * 60) + max(minute - 23 * 60, 0)
}

fn night_between(from: Int, to: Int) -> Int { night_until(to) - night_until(from) }

// How many minutes of night there are between a midnight and so many minutes after it.
fn night_until(minutes: Int) -> Int {
  whole_nights = minutes.floor_div(minutes_per_day) * (night_ends + minutes_per_day - night_begins)
  minute = minutes.floor_mod(minutes_per_day)
  whole_nights + min(minute, night_ends) + max(minute - night_begins, 0)
}
