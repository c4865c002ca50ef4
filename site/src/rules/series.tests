import ./cities { City }
import ./clock { Change, Summer }
import ./helpers { calling_off, day, moving, reading, utc, weekly }

const anchor = OfficeId(1)
const los_angeles = City.los_angeles.clock()

test "a series runs through the whole year, before its date as well as after" {
  fridays = weekly(anchor, "2027-06-04 09:00")
  days = fridays.days_in(2027)
  expect (days.size, days[0], days[52]) == (53, day("2027-01-01"), day("2027-12-31"))
  expect Series { ..fridays, repeat: :fortnightly }.days_in(2027)[..2]
    == [day("2027-01-01"), day("2027-01-15")]
  expect Series { ..fridays, repeat: :monthly(:last) }.days_in(2027)[..2]
    == [day("2027-01-29"), day("2027-02-26")]
}

test "a series keeps its local time when the clocks change" {
  series = weekly(anchor, "2027-01-11 09:00")
  expect series.timing_on(day("2027-03-08"), los_angeles) == :at(utc("2027-03-08 17:00"))
  expect series.timing_on(day("2027-03-15"), los_angeles) == :at(utc("2027-03-15 16:00"))
}

test "a skipped time waits for a choice, which holds for that date alone" {
  var series = weekly(anchor, "2027-01-10 02:30")
  spring = day("2027-03-14")
  expect series.timing_on(spring, los_angeles) == :undecided
  series.choose(reading("2027-03-14 02:30"), los_angeles, :earlier)
  expect series.timing_on(spring, los_angeles) == :at(utc("2027-03-14 09:30"))
  series.choose(reading("2027-03-14 02:30"), los_angeles, :later)
  expect series.timing_on(spring, los_angeles) == :at(utc("2027-03-14 10:30"))
  expect series.timing_on(day("2028-03-12"), los_angeles) == :undecided
}

test "a choice doesn't settle the question that another clock asks" {
  var series = weekly(anchor, "2027-01-10 02:30")
  series.choose(reading("2027-03-14 02:30"), los_angeles, :later)
  summer = los_angeles.summer else never
  for edited in [
    Clock { ..los_angeles, standard: -7 * 60 },
    Clock { ..los_angeles, summer: Summer { ..summer, shift: 120 } },
    Clock {
      ..los_angeles,
      summer: Summer { begins: summer.ends, ends: Change { ..summer.begins, at: 180 } },
    },
  ] {
    expect series.timing_on(day("2027-03-14"), edited) == :undecided
  }

  // A new end to the summer leaves the spring's question as it was.
  shorter = Clock {
    ..los_angeles,
    summer: Summer { ..summer, ends: Change { ..summer.ends, at: 0 } },
  }

  expect series.timing_on(day("2027-03-14"), shorter) == :at(utc("2027-03-14 10:30"))
}

test "a choice that was made for a series' old time doesn't settle its new one" {
  var series = weekly(anchor, "2027-01-10 02:30")
  series.choose(reading("2027-03-14 02:30"), los_angeles, :later)
  series.retime(series.day, reading("2027-01-10 02:15"))
  expect series.timing_on(day("2027-03-14"), los_angeles) == :undecided
}

test "retiming into a repeated hour keeps which of the two was meant" {
  var series = weekly(anchor, "2027-01-10 09:00")
  series.retime_to_instant(day("2027-11-07"), utc("2027-11-07 09:30"), los_angeles)
  expect series.turns == [90] and series.pick_on(day("2027-11-07"), los_angeles) == Pick.later
}

test "retiming one turn of a rotation leaves the others on their dates" {
  var series = Series { ..weekly(anchor, "2027-01-05 01:00"), turns: [60, 120, 180] }
  series.retime(day("2027-01-12"), reading("2027-01-12 02:30"))
  expect series.days_in(2027)[..5].map(it => series.reading_on(it).minute())
    == [60, 150, 180, 60, 150]
}

test "a rotation takes one turn at each meeting" (repeat: Repeat, start: SavedDay, turns: Turns) {
  series = Series { anchor, day: start, turns, repeat }
  days = series.days_in(2027) + series.days_in(2028)
  for i in 1..days.size {
    expect series.turn_on(days[i]) == (series.turn_on(days[i - 1]) + 1) % turns.size
    expect series.next_day(days[i - 1] + 1) == days[i]
  }
}

test "a monthly series follows its date into another week of the month" {
  var series = Series { ..weekly(anchor, "2027-03-01 09:00"), repeat: :monthly(:first) }
  series.retime(series.day, reading("2027-03-10 09:00"))
  expect series.repeat == :monthly(:second) and series.weekday() == :wednesday
}

test "ending a rotation asks again where a time changes, and keeps the dates that are called off" {
  var series = Series { ..weekly(anchor, "2027-03-14 02:30"), turns: [150, 135] }
  series.choose(reading("2027-03-14 02:30"), los_angeles, :later)
  series.set_called_off(day("2027-03-28"), true)
  series.end_rotation(day("2027-03-21"))
  expect series.turns == [135]
  expect ["2027-03-14", "2027-03-28"].map(date => series.timing_on(day(date), los_angeles))
    == [:undecided, :called_off]
}

test "a choice doesn't pass to another turn that a new repeat puts on its date" {
  var series = Series { ..weekly(anchor, "2027-02-28 02:30"), turns: [150, 135] }
  series.choose(reading("2027-03-14 02:30"), los_angeles, :later)
  series.set_repeat(series.day, :fortnightly)
  expect series.reading_on(day("2027-03-14")) == reading("2027-03-14 02:15")
  expect series.timing_on(day("2027-03-14"), los_angeles) == :undecided
}

test "a moved meeting keeps its own local time and its own choice, until it's put back" {
  var series = weekly(anchor, "2027-01-10 02:30")
  spring = day("2027-03-14")
  series.choose(reading("2027-03-14 02:30"), los_angeles, :earlier)
  planned = copy series

  series = moving(series, "2027-03-14", "2027-03-14 02:15")
  expect series.timing_on(spring, los_angeles) == :undecided
  series.choose_for_move(spring, reading("2027-03-14 02:45"), los_angeles, :later)
  expect series.timing_on(spring, los_angeles) == :undecided
  series.choose_for_move(spring, reading("2027-03-14 02:15"), los_angeles, :later)
  expect series.timing_on(spring, los_angeles) == :at(utc("2027-03-14 10:15"))
  expect series.timing_on(spring, City.tokyo.clock()) == :at(utc("2027-03-13 17:15"))

  series.put_back([spring])
  expect series == planned
}

test "calling a date off forgets its move, and moving it holds it" {
  plain = weekly(anchor, "2027-01-11 09:00")
  moved = moving(plain, "2027-06-07", "2027-06-08 10:00")
  expect calling_off(moved, "2027-06-07") == calling_off(plain, "2027-06-07")
  expect moving(calling_off(plain, "2027-06-07"), "2027-06-07", "2027-06-08 10:00") == moved
}
