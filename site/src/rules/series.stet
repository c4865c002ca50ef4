// When a meeting recurs. A series is kept as dates and times in its anchor city, and never as
// instants, so nothing that another city's clock does can shift it there.
import json { Json }
import time
import ./calendar { Day, Minute, SavedDay, Week, Weekday }
import ./choice { Choice, Pick, Target, Timing }
import ./clock { Clock, Instant, Reading }
import ./office { Length, Office, OfficeId }

pub const max_turns = 4

pub type Repeat = weekly | fortnightly | monthly(Week)

// The times of day that a series takes in turn. Unless it's a rotation, there's just one.
pub type Turns = List<Minute> where 1 <= it.size <= max_turns

// A meeting that's held apart from its series' time. Those that were moved together share a `run`.
// It lasts as long as the series' other meetings, unless it has a `length` of its own.
pub data Move { to: Target, run: Int, length: Length? = none }

// `day` is any one date of the series, on which it takes the first of its turns. It runs through
// every year, before that date as well as after. `choices` has those made so far, by date. A moved
// meeting is still known by its planned date, which is its key in `moves`.
//
// Only this file can change a series, so no handler can get round the claims that are here.
pub type Series {
  pub readonly anchor: OfficeId,
  pub readonly day: SavedDay,
  pub readonly turns: Turns,
  pub readonly repeat: Repeat = :weekly,
  pub readonly choices: Map<Day, Choice> = Map(),
  pub readonly called_off: List<Day> = [],
  pub readonly moves: Map<Day, Move> = Map(),
}

pub Repeat is Json
pub Move is Json
pub Series is Json { removed = ["picks"] }

pub data Call { timing: Timing, length: Length }

// Why a monthly series is refused an anchor: the meeting is on this other date there.
pub data OtherDate { day: Day }

// A new series meets every week.
pub fn Series.new(anchor: OfficeId, first: Reading) -> Series {
  Series { anchor, day: first.day(), turns: [first.minute()] }
}

pub fn Series.weekday(self) -> Weekday { calendar.weekday_of(@day) }

// The only date within three days of this one that the series could meet on.
pub fn Series.nearest_weekday(self, day: Day) -> Day { calendar.on_or_after(day - 3, @weekday()) }

pub fn Series.is_rotation(self) -> Bool { @turns.size > 1 }

pub fn Series.meets_on(self, day: Day) -> Bool {
  claim result == match @repeat {
    :weekly => (day - @day).floor_mod(7) == 0
    :fortnightly => (day - @day).floor_mod(14) == 0
    :monthly(week) => (day - @day).floor_mod(7) == 0 and week.holds(day)
  }

  if calendar.weekday_of(day) != @weekday() { return false }
  match @repeat {
    :weekly => true
    :fortnightly => (day - @day) % 14 == 0
    :monthly(week) => week.holds(day)
  }
}

pub fn Series.days_in(self, year: Int) -> List<Day> {
  // No recurrence is left out, made up or listed twice.
  claim every day in result {
    calendar.year_start(year) <= day < calendar.year_start(year + 1)
  }

  claim every day in result { @meets_on(day) }
  claim every day in calendar.year_start(year)..calendar.year_start(year + 1) {
    if @meets_on(day) { result.has(day) }
  }

  claim every i in 1..result.size { result[i - 1] < result[i] }

  var days = List<Day>()
  for day in calendar.year_start(year)..calendar.year_start(year + 1) {
    if @meets_on(day) { days.push(day) }
  }

  days
}

pub fn Series.next_day(self, from: Day) -> Day {
  claim from <= result and @meets_on(result) and every day in from..result { not @meets_on(day) }

  var day = from
  while not @meets_on(day) { day += 1 }
  day
}

pub fn Series.previous_day(self, from: Day) -> Day {
  claim result <= from and @meets_on(result)
  claim every day in result + 1..=from { not @meets_on(day) }

  var day = from
  while not @meets_on(day) { day -= 1 }
  day
}

// Whether the meeting that's planned for `day` may be moved to that date in the anchor city.
pub fn Series.has_room(self, day: Day, landing: Day) -> Bool {
  // It neither reaches nor passes another meeting's planned date.
  claim result
    == every other in min(day, landing)..=max(day, landing) { other == day or not @meets_on(other) }

  @previous_day(day - 1) < landing < @next_day(day + 1)
}

pub fn Series.next_days(self, from: Day, count: Int) -> List<Day> {
  var days = List<Day>()
  for _ in 0..count {
    days.push(@next_day(days.last().map(day => day + 1) else from))
  }

  days
}

pub fn Series.turn_on(self, day: Day) -> Int {
  meetings_since = match @repeat {
    :weekly => (day - @day).floor_div(7)
    :fortnightly => (day - @day).floor_div(14)
    :monthly(_) => month_number(day) - month_number(@day)
  }

  meetings_since.floor_mod(@turns.size)
}

// A rotation takes each of its turns in order, one at each meeting.
pub proof fn takes_turns(series: Series, day: Day, next: Day) {
  require match series.repeat {
    :weekly => next == day + 7
    :fortnightly => next == day + 14
    :monthly(_) => is_month_after(calendar.date_of(next), calendar.date_of(day))
  }

  claim series.turn_on(series.day) == 0
  claim if series.turn_on(day) returns turn and series.turn_on(next) returns following {
    following == (turn + 1) % series.turns.size
  }
}

spec fn is_month_after(later: time.Date, earlier: time.Date) -> Bool {
  if earlier.month == 12 {
    later.month == 1 and later.year == earlier.year + 1
  } else {
    later.month == earlier.month + 1 and later.year == earlier.year
  }
}

// The turns in the order that they're taken, beginning with that date's.
fn Series.turns_from(self, day: Day) -> Turns {
  turn = @turn_on(day)
  @turns[turn..] + @turns[..turn]
}

fn month_number(day: Day) -> Int {
  date = calendar.date_of(day)
  date.year * 12 + date.month
}

// What the anchor's clock should read when that date's meeting begins, unless it's moved.
pub fn Series.reading_on(self, day: Day) -> Reading {
  claim result.day() == day and @turns.has(result.minute())
  claim result.minute() == @turns[@turn_on(day)]

  Reading(day, @turns[@turn_on(day)])
}

fn Series.planned_on(self, day: Day) -> Target {
  Target { reading: @reading_on(day), choice: @choices.get(day) }
}

// Where that date's meeting has been moved to, or else its planned time.
pub fn Series.target_on(self, day: Day) -> Target {
  if @moves.get(day) is some(move) { move.to } else { @planned_on(day) }
}

// A moved meeting is held, even if a change to the series has put it on a date with a call-off.
pub fn Series.is_off(self, day: Day) -> Bool { @called_off.has(day) and not @moves.has(day) }

pub fn Series.pick_on(self, day: Day, clock: Clock) -> Pick? { @target_on(day).pick(clock) }

// What would become of that date if its meeting weren't moved.
pub fn Series.planned_timing_on(self, day: Day, clock: Clock) -> Timing {
  spec planned = Target { reading: @reading_on(day), choice: @choices.get(day) }

  claim (result is :called_off) == @called_off.has(day)
  claim result is :called_off or result == planned.timing(clock)

  if @called_off.has(day) { :called_off } else { @planned_on(day).timing(clock) }
}

pub fn Series.timing_on(self, day: Day, clock: Clock) -> Timing {
  // A moved meeting goes by its own time alone, and every other by the series'.
  claim if @moves.get(day) is some(move) { result == move.to.timing(clock) }
  claim if not @moves.has(day) { result == @planned_timing_on(day, clock) }

  move = @moves.get(day) else return @planned_timing_on(day, clock)
  move.to.timing(clock)
}

// How long that date's meeting lasts, given how long the series' meetings usually do.
pub fn Series.length_on(self, day: Day, usual: Length) -> Length {
  claim if @moves.get(day) is some(move) and move.length is some(own) {
    result == own
  } else {
    result == usual
  }

  (@moves.get(day) else return usual).length else usual
}

pub fn Series.has_own_lengths(self) -> Bool { @moves.any((_, move) => move.length is not none) }

pub fn Series.calls_in(self, year: Int, clock: Clock, usual: Length) -> List<Call> {
  spec days = @days_in(year)

  claim result.size == days.size and every i, day in days {
    result[i].timing == @timing_on(day, clock) and result[i].length == @length_on(day, usual)
  }

  @days_in(year).map(day => Call { timing: @timing_on(day, clock), length: @length_on(day, usual) })
}

// Answers the question that `clock` asks about a planned time. It does nothing if there's no such
// question, as when another tab has retimed the series meanwhile.
pub fn Series.choose(edit self, planned: Reading, clock: Clock, pick: Pick) {
  spec day = planned.day()
  spec offered = clock.resolve(planned)

  claim if (old self).reading_on(day) == planned and offered is not :once(_) {
    @choices.get(day) == Choice { planned, offered, pick }
  } else {
    identical(self, old self)
  }

  claim identical(self, Series { ..old self, choices: @choices })
  claim every other: Day {
    other == day or @choices.get(other) == (old @choices).get(other)
  }

  if @reading_on(planned.day()) != planned or clock.resolve(planned) is :once(_) { return }
  @choices[planned.day()] = Choice { planned, offered: clock.resolve(planned), pick }
}

// The same for a meeting that has been moved to that reading.
pub fn Series.choose_for_move(edit self, day: Day, reading: Reading, clock: Clock, pick: Pick) {
  claim @moves.get(day) == match (old @moves).get(day) {
    some(move) if move.to.reading == reading =>
      some(Move { ..move, to: Target.chosen(reading, clock, pick) })
    else => (old @moves).get(day)
  }

  claim changes_only(old self, self, [day])

  if edit @moves.get(day) is some(move) and move.to.reading == reading {
    move.to = Target.chosen(reading, clock, pick)
  }
}

// How many days each planned date shifts, to the nearest that `changed` could meet on.
pub fn Series.shift_to(self, changed: Series) -> Int {
  claim -3 <= result <= 3 and (@day + result - changed.day) % 7 == 0

  changed.nearest_weekday(@day) - @day
}

// Each moved meeting is just as it was, in place of the date within three days of its planned one
// if there is one, and of no other date.
pub spec fn carries_moves(before: Series, after: Series) -> Bool {
  every day: SavedDay {
    if after.meets_on(day) returns meets {
      after.moves.get(day)
        == if meets { before.moves.get(day - before.shift_to(after)) } else { none }
    }
  }
}

// Every change to a series' dates ends with this.
fn Series.carry_moves(edit self, before: Series) {
  claim carries_moves(before, self) and identical(self, Series { ..old self, moves: @moves })

  shift = before.shift_to(self)
  var carried = Map<Day, Move>()
  for day, move in before.moves {
    invariant every near: SavedDay {
      if @meets_on(near) returns meets {
        carried.get(near)
          == if meets and not _rest.has(near - shift) {
            before.moves.get(near - shift)
          } else {
            none
          }
      }
    }

    if @meets_on(day + shift) { carried[day + shift] = move }
  }

  @moves = carried
}

// The moves that have no date to replace in `changed`.
pub fn Series.dropped_by(self, changed: Series) -> List<Move> {
  spec shift = @shift_to(changed)

  claim every day, move in @moves { changed.meets_on(day + shift) or result.has(move) }

  @moves.filter((day, _) => not changed.meets_on(day + @shift_to(changed))).values()
}

// Whether `changed` has just the same moved meetings, each within three days of its planned date.
pub fn Series.has_same_moves(self, changed: Series) -> Bool {
  claim result == same_moves(self, changed)

  changed.moves.size == @moves.size
    and @moves.all((day, move) => changed.moves.get(day + @shift_to(changed)) == move)
}

pub spec fn same_moves(before: Series, after: Series) -> Bool {
  after.moves.size == before.moves.size
    and every day, move in before.moves { after.moves.get(day + before.shift_to(after)) == move }
}

// The planned date of a moved meeting that's waiting for a choice, in any year.
pub fn Series.undecided_move(self, clock: Clock) -> Day? {
  claim (result is none) == every _, move in @moves { move.to.timing(clock) is :at(_) }

  for day, move in @moves {
    if move.to.timing(clock) is :undecided { return day }
  }

  none
}

// What a new time that takes the meeting on `from` to `day` has to leave alone. That includes the
// other dates' choices, each of which counts for as long as its question is still asked.
pub spec fn keeps_its_pattern(before: Series, after: Series, from: Day, day: Day) -> Bool {
  meets_as_often(before, after, day)
    and (every i in 1..after.turns.size {
      after.turns[i] == before.turns[(before.turn_on(from) + i) % before.turns.size]
    })
    and every other: Day {
      after.called_off.has(other) == (other != day and before.called_off.has(other))
        and (other == day or after.choices.get(other) == before.choices.get(other))
    }
}

// A monthly series only takes another week of the month if `day` isn't in its own.
pub spec fn meets_as_often(before: Series, after: Series, day: Day) -> Bool {
  after.turns.size == before.turns.size and match before.repeat {
    :monthly(week) if not week.holds(day) => after.repeat is :monthly(_)
    else => after.repeat == before.repeat
  }
}

// Gives the whole series a new weekday and time, so that its meeting on `from` is at `to` in the
// anchor city. Any other turns keep their times and their order.
pub fn Series.retime(edit self, from: Day, to: Reading) {
  claim @meets_on(to.day()) and @reading_on(to.day()) == to
  claim identical(@choices, old @choices) and not @called_off.has(to.day())
  claim @anchor == old @anchor and keeps_its_pattern(old self, self, from, to.day())
  claim carries_moves(old self, self)

  before = copy self
  day = to.day()
  @turns = [to.minute()] + @turns_from(from)[1..]
  @day = day
  if @repeat is :monthly(week) and not week.holds(day) { @repeat = :monthly(calendar.week_of(day)) }

  @called_off.retain(other => other != day)
  @carry_moves(before)
}

// The same, so that the meeting on `from` is at exactly this instant, even if the anchor's clock
// shows that time twice.
pub fn Series.retime_to_instant(edit self, from: Day, to: Instant, clock: Clock) {
  claim @day == clock.read(to).day() and @meets_on(@day)
  claim @planned_timing_on(@day, clock) == :at(to) and carries_moves(old self, self)
  claim @anchor == old @anchor and keeps_its_pattern(old self, self, from, clock.read(to).day())

  target = Target.at(to, clock)
  @retime(from, target.reading)
  if target.choice is some(made) { @choose(target.reading, clock, made.pick) }
}

// As `carries_moves`, but each has the instant that it had, on the new anchor's clock.
pub spec fn keeps_instants(before: Series, clock: Clock, after: Series, to: Clock) -> Bool {
  every day: SavedDay {
    if after.meets_on(day) returns meets {
      is_same_meeting(
        if meets { before.moves.get(day - before.shift_to(after)) } else { none },
        clock,
        after.moves.get(day),
        to,
      )
    }
  }
}

spec fn is_same_meeting(before: Move?, clock: Clock, after: Move?, to: Clock) -> Bool {
  match (before, after) {
    (some(move), some(kept)) => kept.run == move.run
      and kept.length == move.length
      and if move.to.timing(clock) returns was and kept.to.timing(to) returns now { now == was }
    else => before is none and after is none
  }
}

// Has the series keep another office's time in place of `clock`'s, given that the meeting on `from`
// is planned for `instant`.
pub fn Series.set_anchor(edit self, from: Day, instant: Instant, clock: Clock, to: Office) {
  require @undecided_move(clock) is none

  // No monthly repeat has a date such as the day before the first Monday.
  claim fails == (old @repeat is :monthly(_) and to.clock.read(instant).day() != from)
  claim if fails { identical(self, old self) }

  claim if succeeds {
    @anchor == to.id and @meets_on(@day) and @planned_timing_on(@day, to.clock) == :at(instant)
  }

  claim if succeeds { keeps_instants(old self, clock, self, to.clock) }

  claim if succeeds { meets_as_often(old self, self, @day) }

  // A monthly series keeps its weekday and its week of the month.
  claim if old @repeat is :monthly(_) and (old self).meets_on(from) {
    @weekday() == (old self).weekday() and @repeat == old @repeat
  }

  // A date that was called off is still off, under the name that the new anchor has for it.
  claim if succeeds {
    every off in old @called_off { off == from or @called_off.has(off + (@day - from)) }
  }

  claim if succeeds {
    every off in @called_off { (old @called_off).has(off - (@day - from)) }
  }

  days_ahead = to.clock.read(instant).day() - from
  if @repeat is :monthly(_) and days_ahead != 0 { fail OtherDate { day: from + days_ahead } }

  @anchor = to.id
  @called_off = @called_off.map(it => it + days_ahead)

  // Each call-off has taken the new anchor's name for its date.
  prove every off in old @called_off { @called_off.has(off + days_ahead) }
  @moves = on_another_clock(@moves, clock, to.clock)
  @retime_to_instant(from, instant, to.clock)

  // So has the series' own date, by as many days.
  prove @day == from + days_ahead
}

fn on_another_clock(moves: Map<Day, Move>, clock: Clock, to: Clock) -> Map<Day, Move> {
  claim every day: Day { is_same_meeting(moves.get(day), clock, result.get(day), to) }

  var kept = Map<Day, Move>()
  for day, move in moves {
    :at(instant) = move.to.timing(clock) else panic("a moved meeting is waiting for a choice")
    kept[day] = Move { ..move, to: Target.at(instant, to) }
  }

  kept
}

// Every other week is counted from the meeting that's on `from`, and so are a rotation's turns.
pub fn Series.set_repeat(edit self, from: Day, repeat: Repeat) {
  // That meeting keeps its time, even if it isn't a rotation's first turn.
  claim @reading_on(from) == (old self).reading_on(from)
  claim if repeat is not :monthly(_) { @meets_on(from) }
  claim identical(self, Series { ..old self, repeat, day: @day, turns: @turns, moves: @moves })
  claim @day == from and carries_moves(old self, self)
  claim @turns.size == old @turns.size and every i in 0..@turns.size {
    @turns[i] == (old @turns)[((old self).turn_on(from) + i) % @turns.size]
  }

  before = copy self
  @turns = @turns_from(from)
  @day = from
  @repeat = repeat
  @carry_moves(before)
}

// Every date takes the time of the meeting that's on `kept`.
pub fn Series.end_rotation(edit self, kept: Day) {
  claim @turns == [(old self).reading_on(kept).minute()]
  claim identical(self, Series { ..old self, turns: @turns })

  @turns = [@reading_on(kept).minute()]
}

// The series' own times are as they were, and so is every meeting but those planned for `days`.
pub spec fn changes_only(before: Series, after: Series, days: [Day]) -> Bool {
  identical(after, Series { ..before, called_off: after.called_off, moves: after.moves })
    and every other: Day {
      days.has(other)
        or (after.called_off.has(other) == before.called_off.has(other)
          and after.moves.get(other) == before.moves.get(other))
    }
}

// Calling a date off forgets its move.
pub fn Series.set_called_off(edit self, day: Day, is_off: Bool) {
  claim @called_off.has(day) == is_off
  claim @moves.get(day) == if is_off { none } else { (old @moves).get(day) }
  claim changes_only(old self, self, [day])

  @called_off.retain(other => other != day)
  if is_off {
    @called_off.push(day)
    @moves.swap_remove(day)
  }
}

pub fn Series.call_off(edit self, days: [Day]) {
  claim every day in days { @is_off(day) }
  claim changes_only(old self, self, days)

  for day in days { @set_called_off(day, true) }
}

// A meeting that was called off is held again.
pub fn Series.set_move(edit self, day: Day, move: Move) {
  claim @moves.get(day) == move
  claim changes_only(old self, self, [day])

  if @is_off(day) { @set_called_off(day, false) }
  @moves[day] = move
}

pub fn Series.put_back(edit self, days: [Day]) {
  claim every day in days { not @moves.has(day) }
  claim changes_only(old self, self, days) and identical(@called_off, old @called_off)

  @moves.retain((day, _) => not days.has(day))
}

// Whether a call-off on `day` stops a meeting now, but would have none to stop in `changed`. A new
// anchor does that to none, since it keeps every meeting and only renames their dates.
pub fn Series.lapses_in(self, changed: Series, day: Day) -> Bool {
  @is_off(day) and @meets_on(day) and changed.anchor == @anchor and not changed.meets_on(day)
}

pub fn Series.with_call_offs(take self, days: List<Day>) -> Series {
  Series { ..self, called_off: days }
}

// The same series at other times, the first of which it takes on `day`.
pub fn Series.rescheduled(self, day: SavedDay, turns: Turns) -> Series {
  claim identical(result, Series { ..self, day, turns, moves: result.moves })
  claim carries_moves(self, result)

  var plan = Series { ..self, day, turns }
  plan.carry_moves(self)
  plan
}

pub fn Series.with_turns(self, turns: Turns) -> Series { Series { ..self, turns } }
