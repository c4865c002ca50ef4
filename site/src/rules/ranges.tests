import ./cities { City }
import ./helpers { reading, utc }

// It skips 01:00 to 02:00 on 28 March, and repeats that hour on 31 October.
const london = City.london.clock()

fn length(start_in_utc: Str, end: Str, pick: Pick? = none) -> Length? {
  length_until(london, utc("2027-{start_in_utc}"), reading("2027-{end}"), pick)
}

test "a meeting lasts from a minute to 8 hours" {
  expect length("03-02 09:00", "03-02 09:01") == 1 and length("03-02 09:00", "03-02 17:00") == 480
  expect length("03-02 09:00", "03-02 17:01") fails Refusal.too_long(_, _, 481)
}

test "the length is the time that passes, when the clocks change during a meeting" {
  expect length("03-28 00:30", "03-28 03:30") == 120
  expect length("03-27 23:00", "03-28 08:00") == 480
  expect length("10-30 23:30", "10-31 03:30") == 240
  expect length("10-30 22:00", "10-31 07:00") fails Refusal.too_long(_, _, 540)
}

test "an end that's skipped or repeated waits for a pick, which has to be after the start" {
  picks: List<Pick?> = [none, Pick.earlier, Pick.later]
  expect picks.map(pick => length("03-28 00:00", "03-28 01:30", pick: pick)) == [none, 30, 90]
  expect picks.map(pick => length("10-30 23:00", "10-31 01:30", pick: pick)) == [none, 90, 150]
  for start in ["03-28 00:30", "03-28 00:45"] {
    expect length(start, "03-28 01:30", pick: Pick.earlier) fails Refusal.not_after_start
  }
}

test "the change that's named is the one during the range, even if it's in another year" {
  summer = clock.Summer {
    begins: clock.Change { day: calendar.yearly(6, 1), at: 0 },
    ends: clock.Change { day: calendar.yearly(1, 1), at: 120 },
  }

  found = change_behind(
    Clock { standard: 0, summer },
    reading("2027-12-31 23:00"),
    reading("2028-01-01 03:00"),
    300,
  )
  expect found?.instant == utc("2028-01-01 01:00")
}
