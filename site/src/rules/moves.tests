import ./cities { City }
import ./helpers { calling_off, day, moving, reading, repeating, utc, weekly }
import ./office { OfficeId }

const apia = City.apia.clock()
const london = City.london.clock()
const mondays = weekly(OfficeId(1), "2027-01-11 10:00")

fn moved(plan: Series, dates: [Str], to: Str) -> Series {
  move_dates(plan, movable(plan, dates.map(day)), Target { reading: reading(to) })
}

fn starts(plan: Series, dates: [Str]) -> List<Reading> {
  dates.map(date => plan.target_on(day(date)).reading)
}

test "a meeting lands strictly between the planned dates on either side" {
  minute = each(0, 1439)
  for (repeat, earliest, latest) in [
    (series.Repeat.weekly, "2027-06-01", "2027-06-13"),
    (:fortnightly, "2027-05-25", "2027-06-20"),
    (:monthly(:first), "2027-05-04", "2027-07-04"),
  ] {
    plan = repeating(weekly(OfficeId(1), "2027-06-07 10:00"), repeat)
    for date in plan.day - 40..plan.day + 40 {
      to = Target { reading: Reading(date, minute) }
      if day(earliest) <= date <= day(latest) {
        expect move_dates(plan, [plan.day], to).target_on(plan.day) == to
      } else {
        expect move_dates(plan, [plan.day], to) fails NoRoom { .. }
      }
    }
  }
}

test "a neighbor that's moved or off still bounds a meeting by its planned date" {
  for plan in [
    moving(mondays, "2027-06-14", "2027-06-18 10:00"),
    calling_off(mondays, "2027-06-14"),
  ] {
    expect moved(plan, ["2027-06-07"], "2027-06-14 10:00") fails NoRoom { .. }
  }
}

test "a run shifts by as many days from where each is now, or not at all" {
  dates = ["2027-06-07", "2027-06-14", "2027-06-21"]
  plan = moving(mondays, "2027-06-14", "2027-06-19 08:00")
  expect starts(moved(plan, dates, "2027-06-08 15:00"), dates)
    == ["2027-06-08 15:00", "2027-06-20 15:00", "2027-06-22 15:00"].map(reading)
  expect moved(plan, dates, "2027-06-09 15:00") fails NoRoom { day: 20_983, landing: 20_990 }
}

test "a date that's off stays off in a run, and is held if it's picked alone" {
  plan = calling_off(mondays, "2027-06-07")
  run = moved(plan, ["2027-06-07", "2027-06-14"], "2027-06-15 09:00")
  expect run.is_off(day("2027-06-07")) and run.moves.keys() == [day("2027-06-14")]
  expect moved(plan, ["2027-06-07"], "2027-06-08 09:00").timing_on(day("2027-06-07"), apia)
    == :at(utc("2027-06-07 20:00"))
}

test "a time that the anchor skips is kept for the rest of a run, and another office's isn't" {
  typed = reading("2027-03-28 01:30")
  expect typed_target(london, london, typed, none) is none
  expect typed_target(london, london, typed, Pick.later)?.reading == typed
  expect typed_target(apia, london, typed, Pick.later)?.reading == reading("2027-03-28 14:30")
}

test "a time that the anchor repeats needs no choice when it's typed elsewhere" {
  (typed, instant) = each(("13:30", "00:30"), ("14:30", "01:30"))
  target = typed_target(london, apia, reading("2027-10-31 {typed}"), none) else panic("refused")
  expect target.reading == reading("2027-10-31 01:30")
  expect target.timing(london) == :at(utc("2027-10-31 {instant}"))
}

test "meetings that were moved together are one run, until one is moved again" {
  (first, second, third, next) = ("2027-06-07", "2027-06-14", "2027-06-21", "2027-06-28")
  run = moved(mondays, [first, second, third], "2027-06-07 11:00")
  plan = moved(moved(run, [next], "2027-06-28 11:00"), [second], "2027-06-14 12:00")
  expect runs_in(plan, 2027) == [[day(first), day(third)], [day(second)], [day(next)]]
  expect runs_in(plan, 2028) == []
}
