// When a meeting recurs. A series is kept as dates and times in its anchor city, and never as
// instants, so nothing that another city's clock does can move it there.
import json { Json }
import time
import ./calendar { Day, Minute, SavedDay, Week, Weekday }
import ./clock { Clock, Instant, Reading, Resolution }
import ./office { Office, OfficeId }

pub const max_turns = 4

pub type Repeat = weekly | fortnightly | monthly(Week)

// The times of day that a series takes in turn. Unless it's a rotation, there's just one.
pub type Turns = List<Minute> where 1 <= it.size <= max_turns

// Which of two instants stands for a time that the clock skips or repeats.
pub type Pick = earlier | later

// A pick, with the question that it answered: the time that was planned, and what the anchor's
// clock made of that time.
pub data Choice { planned: Reading, offered: Resolution, pick: Pick }

// `day` is any one date of the series, on which it takes the first of its turns. It runs through
// every year, before that date as well as after. `choices` has those made so far, by date.
//
// Only this file can change a series, so no handler can get round the claims that are here.
pub type Series {
  pub readonly anchor: OfficeId,
  pub readonly day: SavedDay,
  pub readonly turns: Turns,
  pub readonly repeat: Repeat = :weekly,
  pub readonly choices: Map<Day, Choice> = Map(),
  pub readonly called_off: List<Day> = [],
}

pub Repeat is Json
pub Pick is Json
pub Choice is Json
pub Series is Json { removed = ["picks"] }

// What becomes of one date of a series.
pub type Timing = at(Instant) | undecided | called_off

// Why a monthly series is refused an anchor: the meeting is on this other date there.
pub data OtherDate { day: Day }

// A new series meets every week.
pub fn Series.new(anchor: OfficeId, first: Reading) -> Series {
  Series { anchor, day: first.day(), turns: [first.minute()] }
}

pub fn Series.weekday(self) -> Weekday { calendar.weekday_of(@day) }

// The only date within three days of this one that the series could meet on.
pub fn Series.nearest_weekday(self, day: Day) -> Day { calendar.on_or_after(day - 3, @weekday()) }

pub fn Series.is_rotation(self) -> Bool { @turns.size > 1 }

pub fn Series.meets_on(self, day: Day) -> Bool {
  claim result == match @repeat {
    :weekly => (day - @day).floor_mod(7) == 0
    :fortnightly => (day - @day).floor_mod(14) == 0
    :monthly(week) => (day - @day).floor_mod(7) == 0 and week.holds(day)
  }

  if calendar.weekday_of(day) != @weekday() { return false }
  match @repeat {
    :weekly => true
    :fortnightly => (day - @day) % 14 == 0
    :monthly(week) => week.holds(day)
  }
}

pub fn Series.days_in(self, year: Int) -> List<Day> {
  // No recurrence is left out, made up or listed twice.
  claim every day in result {
    calendar.year_start(year) <= day < calendar.year_start(year + 1)
  }

  claim every day in result { @meets_on(day) }
  claim every day in calendar.year_start(year)..calendar.year_start(year + 1) {
    if @meets_on(day) { result.has(day) }
  }

  claim every i in 1..result.size { result[i - 1] < result[i] }

  var days = List<Day>()
  for day in calendar.year_start(year)..calendar.year_start(year + 1) {
    if @meets_on(day) { days.push(day) }
  }

  days
}

pub fn Series.next_day(self, from: Day) -> Day {
  claim from <= result and @meets_on(result) and every day in from..result { not @meets_on(day) }

  var day = from
  while not @meets_on(day) { day += 1 }
  day
}

pub fn Series.next_days(self, from: Day, count: Int) -> List<Day> {
  var days = List<Day>()
  for _ in 0..count {
    days.push(@next_day(days.last().map(day => day + 1) else from))
  }

  days
}

pub fn Series.turn_on(self, day: Day) -> Int {
  meetings_since = match @repeat {
    :weekly => (day - @day).floor_div(7)
    :fortnightly => (day - @day).floor_div(14)
    :monthly(_) => month_number(day) - month_number(@day)
  }

  meetings_since.floor_mod(@turns.size)
}

// A rotation takes each of its turns in order, one at each meeting.
pub proof fn takes_turns(series: Series, day: Day, next: Day) {
  require match series.repeat {
    :weekly => next == day + 7
    :fortnightly => next == day + 14
    :monthly(_) => is_month_after(calendar.date_of(next), calendar.date_of(day))
  }

  claim series.turn_on(series.day) == 0
  claim if series.turn_on(day) returns turn and series.turn_on(next) returns following {
    following == (turn + 1) % series.turns.size
  }
}

spec fn is_month_after(later: time.Date, earlier: time.Date) -> Bool {
  if earlier.month == 12 {
    later.month == 1 and later.year == earlier.year + 1
  } else {
    later.month == earlier.month + 1 and later.year == earlier.year
  }
}

// The turns in the order that they're taken, beginning with that date's.
fn Series.turns_from(self, day: Day) -> Turns {
  turn = @turn_on(day)
  @turns[turn..] + @turns[..turn]
}

fn month_number(day: Day) -> Int {
  date = calendar.date_of(day)
  date.year * 12 + date.month
}

// What the anchor's clock should read when that date's meeting begins.
pub fn Series.reading_on(self, day: Day) -> Reading {
  claim result.day() == day and @turns.has(result.minute())
  claim result.minute() == @turns[@turn_on(day)]

  Reading(day, @turns[@turn_on(day)])
}

// A choice only counts for the question that it answered, and an edited clock may ask another.
pub fn Series.pick_on(self, day: Day, clock: Clock) -> Pick? {
  choice = try @choices.get(day)
  planned = @reading_on(day)
  if choice.planned != planned or choice.offered != clock.resolve(planned) { return none }
  choice.pick
}

// `clock` is the anchor's.
pub fn Series.timing_on(self, day: Day, clock: Clock) -> Timing {
  spec planned = @reading_on(day)
  spec offered = clock.resolve(planned)
  spec is_earlier = @choices.get(day) == Choice { planned, offered, pick: :earlier }
  spec is_later = @choices.get(day) == Choice { planned, offered, pick: :later }

  // The series keeps its local time, unless that doesn't exist and someone has chosen another.
  claim if result is :at(instant) {
    clock.read(instant) == planned or (offered is :skipped(_, _) and (is_earlier or is_later))
  }

  // A choice that has been made between these very instants is the one that's followed.
  claim if result is :at(instant)
      and offered is (:repeated(earlier, later) | :skipped(earlier, later)) {
    (is_earlier and instant == earlier) or (is_later and instant == later)
  }

  // A skipped or repeated time is never guessed at, and nothing else is asked about.
  claim (result is :undecided)
    == (not @called_off.has(day) and offered is not :once(_) and not is_earlier and not is_later)
  claim (result is :called_off) == @called_off.has(day)

  if @called_off.has(day) { return :called_off }
  instant = settle(clock.resolve(@reading_on(day)), @pick_on(day, clock)) else return :undecided
  :at(instant)
}

pub fn Series.timings_in(self, year: Int, clock: Clock) -> List<Timing> {
  spec days = @days_in(year)

  claim result.size == days.size and every i, day in days { result[i] == @timing_on(day, clock) }

  @days_in(year).map(day => @timing_on(day, clock))
}

// Answers the question that `clock` asks about a planned time. It does nothing if there's no such
// question, as when another tab has retimed the series meanwhile.
pub fn Series.choose(edit self, planned: Reading, clock: Clock, pick: Pick) {
  spec day = planned.day()
  spec offered = clock.resolve(planned)

  claim if (old self).reading_on(day) == planned and offered is not :once(_) {
    @choices.get(day) == Choice { planned, offered, pick }
  } else {
    identical(self, old self)
  }

  claim identical(self, Series { ..old self, choices: @choices })
  claim every other: Day {
    other == day or @choices.get(other) == (old @choices).get(other)
  }

  if @reading_on(planned.day()) != planned or clock.resolve(planned) is :once(_) { return }
  @choices[planned.day()] = Choice { planned, offered: clock.resolve(planned), pick }
}

// This is none if there's a choice to make, and it hasn't been made.
pub fn settle(resolution: Resolution, pick: Pick?) -> Instant? {
  match resolution {
    :once(instant) => instant
    :repeated(earlier, later) | :skipped(earlier, later) => if (try pick) == :earlier {
      earlier
    } else {
      later
    }
  }
}

// What moving the meeting on `from` to `day` has to leave alone. That includes the other dates'
// choices, each of which counts for as long as its question is still asked.
pub spec fn keeps_its_pattern(before: Series, after: Series, from: Day, day: Day) -> Bool {
  meets_as_often(before, after, day)
    and (every i in 1..after.turns.size {
      after.turns[i] == before.turns[(before.turn_on(from) + i) % before.turns.size]
    })
    and every other: Day {
      after.called_off.has(other) == (other != day and before.called_off.has(other))
        and (other == day or after.choices.get(other) == before.choices.get(other))
    }
}

// A monthly series only takes another week of the month if `day` isn't in its own.
pub spec fn meets_as_often(before: Series, after: Series, day: Day) -> Bool {
  after.turns.size == before.turns.size and match before.repeat {
    :monthly(week) if not week.holds(day) => after.repeat is :monthly(_)
    else => after.repeat == before.repeat
  }
}

// Moves the meeting that's on `from` to a new date and time in the anchor city. The series follows
// it to that weekday, and any other turns keep their times and their order.
pub fn Series.move(edit self, from: Day, to: Reading) {
  claim @meets_on(to.day()) and @reading_on(to.day()) == to
  claim identical(@choices, old @choices) and not @called_off.has(to.day())
  claim @anchor == old @anchor and keeps_its_pattern(old self, self, from, to.day())

  day = to.day()
  @turns = [to.minute()] + @turns_from(from)[1..]
  @day = day
  if @repeat is :monthly(week) and not week.holds(day) { @repeat = :monthly(calendar.week_of(day)) }

  @called_off.retain(other => other != day)
}

// Moves the meeting that's on `from` to exactly this instant, even if the anchor's clock shows
// that time twice.
pub fn Series.move_to_instant(edit self, from: Day, to: Instant, clock: Clock) {
  claim @meets_on(clock.read(to).day()) and @timing_on(clock.read(to).day(), clock) == :at(to)
  claim @anchor == old @anchor and keeps_its_pattern(old self, self, from, clock.read(to).day())

  reading = clock.read(to)
  @move(from, reading)
  if clock.resolve(reading) is :repeated(earlier, _) {
    @choose(reading, clock, if to == earlier { :earlier } else { :later })
  }
}

// Has the series keep another office's time, given that the meeting on `from` is at `instant`.
pub fn Series.move_anchor(edit self, from: Day, instant: Instant, to: Office) {
  // No monthly repeat has a date such as the day before the first Monday.
  claim fails == (old @repeat is :monthly(_) and to.clock.read(instant).day() != from)
  claim if fails { identical(self, old self) }

  claim if succeeds {
    @anchor == to.id and @meets_on(@day) and @timing_on(@day, to.clock) == :at(instant)
  }

  claim if succeeds { meets_as_often(old self, self, @day) }

  // A monthly series keeps its weekday and its week of the month.
  claim if old @repeat is :monthly(_) and (old self).meets_on(from) {
    @weekday() == (old self).weekday() and @repeat == old @repeat
  }

  // A date that was called off is still off, under the name that the new anchor has for it.
  claim if succeeds {
    every off in old @called_off { off == from or @called_off.has(off + (@day - from)) }
  }

  claim if succeeds {
    every off in @called_off { (old @called_off).has(off - (@day - from)) }
  }

  days_ahead = to.clock.read(instant).day() - from
  if @repeat is :monthly(_) and days_ahead != 0 { fail OtherDate { day: from + days_ahead } }

  @anchor = to.id
  @called_off = @called_off.map(it => it + days_ahead)
  prove every off in old @called_off { @called_off.has(off + days_ahead) }
  @move_to_instant(from, instant, to.clock)
  prove @day == from + days_ahead
}

// Every other week is counted from the meeting that's on `from`, and so are a rotation's turns.
pub fn Series.set_repeat(edit self, from: Day, repeat: Repeat) {
  // That meeting keeps its time, even if it isn't a rotation's first turn.
  claim @reading_on(from) == (old self).reading_on(from)
  claim if repeat is not :monthly(_) { @meets_on(from) }
  claim identical(self, Series { ..old self, repeat, day: @day, turns: @turns }) and @day == from
  claim @turns.size == old @turns.size and every i in 0..@turns.size {
    @turns[i] == (old @turns)[((old self).turn_on(from) + i) % @turns.size]
  }

  @turns = @turns_from(from)
  @day = from
  @repeat = repeat
}

// Every date takes the time of the meeting that's on `kept`.
pub fn Series.end_rotation(edit self, kept: Day) {
  claim @turns == [(old self).reading_on(kept).minute()]
  claim identical(self, Series { ..old self, turns: @turns })

  @turns = [@reading_on(kept).minute()]
}

pub fn Series.set_called_off(edit self, day: Day, is_off: Bool) {
  claim @called_off.has(day) == is_off
  claim every other: Day {
    other == day or @called_off.has(other) == (old @called_off).has(other)
  }

  claim identical(self, Series { ..old self, called_off: @called_off })

  @called_off.retain(other => other != day)
  if is_off { @called_off.push(day) }
}

// Whether a call-off on `day` stops a meeting now, but would have none to stop in `changed`. A new
// anchor does that to none, since it keeps every meeting and only renames their dates.
pub fn Series.lapses_in(self, changed: Series, day: Day) -> Bool {
  @called_off.has(day)
    and @meets_on(day)
    and changed.anchor == @anchor
    and not changed.meets_on(day)
}

pub fn Series.with_call_offs(take self, days: List<Day>) -> Series {
  Series { ..self, called_off: days }
}

// The same series at other times, the first of which it takes on `day`.
pub fn Series.rescheduled(self, day: SavedDay, turns: Turns) -> Series {
  Series { ..self, day, turns }
}
