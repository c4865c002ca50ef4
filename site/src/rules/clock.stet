// An office's clock: what it reads at each instant, and at which instants it reads a given time.
import json { Json }
import ./calendar { Day, Minute, YearlyDay, minutes_per_day }

// A moment that is the same for everyone, in minutes since 1970 began in UTC.
pub data Instant { minutes: Int }

// What some clock and calendar read, in minutes since they read 1 January 1970, 00:00.
pub data Reading { minutes: Int }

// Minutes ahead of UTC. The clocks on either side of the date line are 26 hours apart.
pub type Offset = Int where -12 * 60 <= it <= 14 * 60

pub type Shift = Int where 1 <= it <= 120

// `at` is what the clock reads just before it changes, and may be 24:00.
pub type ChangeTime = Int where 0 <= it <= minutes_per_day
pub data Change { day: YearlyDay, at: ChangeTime }

// The part of each year in which the clock is `shift` minutes ahead of its standard time.
pub data Summer { begins: Change, ends: Change, shift: Shift = 60 }

pub data Clock { standard: Offset, summer: Summer? = none }

pub Change is Json
pub Summer is Json
pub Clock is Json

// When a clock shows some reading. If it skips the reading, then `earlier` and `later` are the
// instants at which it reads that much less or more.
pub type Resolution =
  | once(Instant)
  | repeated(earlier: Instant, later: Instant)
  | skipped(earlier: Instant, later: Instant)

pub Instant is Json
pub Reading is Json
pub Resolution is Json

// A change of the clock, with what it was about to read and what it read instead.
pub data Jump { instant: Instant, from: Reading, to: Reading }

pub fn Instant.plus(self, minutes: Int) -> Instant { Instant { minutes: @minutes + minutes } }

pub fn Reading.new(day: Day, minute: Int) -> Reading {
  Reading { minutes: day * minutes_per_day + minute }
}

pub fn Reading.day(self) -> Day {
  claim @minutes == result * minutes_per_day + @minute()

  @minutes.floor_div(minutes_per_day)
}

pub fn Reading.minute(self) -> Minute { @minutes.floor_mod(minutes_per_day) }

// `offset` is the one that's in force until the change.
fn Change.instant_in(self, year: Int, offset: Int) -> Instant {
  Instant { minutes: Reading(@day.in_year(year), @at).minutes - offset }
}

fn Change.latest(self, instant: Instant, offset: Int) -> Instant {
  year = calendar.year_of(Reading { minutes: instant.minutes + offset }.day())
  this_year = @instant_in(year, offset)
  if this_year.minutes <= instant.minutes { this_year } else { @instant_in(year - 1, offset) }
}

// Going by the latest change also suits the south, where a summer spans the new year.
pub fn Clock.is_summer(self, instant: Instant) -> Bool {
  summer = @summer else return false
  began = summer.begins.latest(instant, @standard)
  ended = summer.ends.latest(instant, @standard + summer.shift)
  began.minutes > ended.minutes
}

pub fn Clock.shift(self) -> Int { @summer?.shift else 0 }

pub fn Clock.offset_at(self, instant: Instant) -> Int {
  if @is_summer(instant) { @standard + @shift() } else { @standard }
}

pub fn Clock.read(self, instant: Instant) -> Reading {
  // A clock is only ever at its standard offset, or its summer's shift ahead of that.
  claim result.minutes - instant.minutes == @standard
    or (@summer is some(summer) and result.minutes - instant.minutes == @standard + summer.shift)

  Reading { minutes: instant.minutes + @offset_at(instant) }
}

pub fn Clock.resolve(self, reading: Reading) -> Resolution {
  // The answer has every instant at which the clock shows this reading, and no others.
  claim match result {
    :once(only) => @read(only) == reading
    :repeated(earlier, later) =>
      @read(earlier) == reading and @read(later) == reading and earlier.minutes < later.minutes
    :skipped(earlier, later) => @read(earlier).minutes == reading.minutes - @shift()
      and @read(later).minutes == reading.minutes + @shift()
  }

  claim every instant: Instant {
    if @read(instant) returns shown and shown == reading {
      match result {
        :once(only) => instant == only
        :repeated(earlier, later) => instant == earlier or instant == later
        :skipped(_, _) => false
      }
    }
  }

  as_standard = Instant { minutes: reading.minutes - @standard }
  as_summer = as_standard.plus(-@shift())
  match (@is_summer(as_summer), @is_summer(as_standard)) {
    (true, true) => :once(as_summer)
    (false, false) => :once(as_standard)
    (true, false) => :repeated(as_summer, as_standard)
    (false, true) => :skipped(as_summer, as_standard)
  }
}

// The instants on the same date as this one that are a whole number of hours from it. There are 23
// or 25 on a day when the clock changes by an hour.
pub fn Clock.hours_round(self, instant: Instant) -> List<Instant> {
  day = @read(instant).day()
  List.filled_by(53, hour => instant.plus((hour - 26) * 60)).filter(it => @read(it).day() == day)
}

// The year's changes, in order.
pub fn Clock.jumps(self, year: Int) -> List<Jump> {
  summer = @summer else return []
  begins = summer.begins.instant_in(year, @standard)
  ends = summer.ends.instant_in(year, @standard + summer.shift)
  [begins, ends].sorted_by(instant => instant.minutes).map(instant => Jump {
    instant,
    from: Reading { minutes: @read(instant.plus(-1)).minutes + 1 },
    to: @read(instant),
  })
}

// The order of the columns. A clock that's sometimes ahead of another, and never behind it, has the
// greater standard offset, or else the same one and more summer time.
pub fn Clock.comes_before(self, other: Clock) -> Bool {
  if @standard != other.standard { return @standard > other.standard }
  self != other and @summer_total() > other.summer_total()
}

// Its lead over its standard time, added up for every minute of 28 years. The calendar repeats
// after that many, and two clocks can agree in one year but not in the next.
fn Clock.summer_total(self) -> Int {
  summer = @summer else return 0
  from = calendar.year_start(2001) * minutes_per_day
  until = calendar.year_start(2029) * minutes_per_day
  var edges: List<Int> = [until]
  for year in 2000..=2029 {
    edges.push(summer.begins.instant_in(year, @standard).minutes)
    edges.push(summer.ends.instant_in(year, @standard + summer.shift).minutes)
  }

  var total = 0, since = from
  for edge in edges.filter(it => from < it <= until).sorted() {
    if @is_summer(Instant { minutes: since }) { total += (edge - since) * summer.shift }
    since = edge
  }

  total
}

pub fn Jump.day(self) -> Day { @from.day() }

pub fn Jump.direction(self) -> Str {
  if @to.minutes > @from.minutes { "forward" } else { "back" }
}
