import ./calendar { SavedDay, the, yearly }
import ./helpers { reading, utc }

const los_angeles = Clock {
  standard: -8 * 60,
  summer: Summer {
    begins: Change { day: the(:second, :sunday, 3), at: 120 },
    ends: Change { day: the(:first, :sunday, 11), at: 120 },
  },
}

const auckland = Clock {
  standard: 12 * 60,
  summer: Summer {
    begins: Change { day: the(:last, :sunday, 9), at: 120 },
    ends: Change { day: the(:first, :sunday, 4), at: 180 },
  },
}

test "Monday morning in Apia is Sunday in Los Angeles" {
  instant = utc("2027-01-10 20:00")
  expect Clock { standard: 13 * 60 }.read(instant) == reading("2027-01-11 09:00")
  expect los_angeles.read(instant) == reading("2027-01-10 12:00")
}

test "the hour that the clocks jump over is skipped, to the minute" {
  expect los_angeles.resolve(reading("2027-03-14 01:59")) == :once(utc("2027-03-14 09:59"))
  expect los_angeles.resolve(reading("2027-03-14 02:00"))
    == :skipped(utc("2027-03-14 09:00"), utc("2027-03-14 10:00"))
  expect los_angeles.resolve(reading("2027-03-14 03:00")) == :once(utc("2027-03-14 10:00"))
}

test "the hour that the clocks go back over is repeated, to the minute" {
  expect los_angeles.resolve(reading("2027-11-07 00:59")) == :once(utc("2027-11-07 07:59"))
  expect los_angeles.resolve(reading("2027-11-07 01:00"))
    == :repeated(utc("2027-11-07 08:00"), utc("2027-11-07 09:00"))
  expect los_angeles.resolve(reading("2027-11-07 02:00")) == :once(utc("2027-11-07 10:00"))
}

test "a southern summer spans the new year" {
  expect auckland.offset_at(utc("2026-12-31 11:30")) == 13 * 60
  expect auckland.offset_at(utc("2027-07-01 00:00")) == 12 * 60
  expect auckland.jumps(2027).map(jump => (jump.from, jump.to)) == [
    (reading("2027-04-04 03:00"), reading("2027-04-04 02:00")),
    (reading("2027-09-26 02:00"), reading("2027-09-26 03:00")),
  ]
}

test "a change at the very end of the year repeats that year's last hour" {
  summer = Summer {
    begins: Change { day: yearly(6, 1), at: 0 },
    ends: Change { day: yearly(12, 31), at: 24 * 60 },
  }

  expect Clock { standard: 0, summer }.resolve(reading("2027-12-31 23:30"))
    == :repeated(utc("2027-12-31 22:30"), utc("2027-12-31 23:30"))
}

test "any clock is in summer from each change forward until the next change back" (
  standard: Offset,
  summer: Summer,
  near: SavedDay,
) {
  // The office's form refuses two changes in one month.
  if summer.begins.day.month == summer.ends.day.month { return }

  year = calendar.year_of(near)
  changes = List
    .filled_by(5, i => year - 2 + i)
    .flat_map(each_year => [
      (summer.begins.day.in_year(each_year) * 1440 + summer.begins.at - standard, true),
      (summer.ends.day.in_year(each_year) * 1440 + summer.ends.at - standard - summer.shift, false),
    ])
    .sorted_by(((at, is_forward)) => (at, not is_forward))

  for minutes in changes[2..8].flat_map(((at, _)) => [at - 1, at]) + [near * 1440] {
    (_, is_summer) = changes.last_where(((at, _)) => at <= minutes) else panic("too early")
    expect Clock { standard, summer }.offset_at(Instant { minutes })
      == standard + if is_summer { summer.shift } else { 0 }
  }
}

test "what any clock reads resolves to that instant again" (
  clock: Clock,
  day: SavedDay,
  minute: Minute,
) {
  instant = Instant { minutes: day * minutes_per_day + minute }
  expect match clock.resolve(clock.read(instant)) {
    :once(only) => only == instant
    :repeated(earlier, later) => earlier == instant or later == instant
    :skipped(_, _) => false
  }
}
