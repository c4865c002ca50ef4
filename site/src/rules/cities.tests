import tzdata
import ./clock { Instant }

fn moment(instant: Instant) -> Moment {
  Moment.checked_from_ms(instant.minutes * 60_000) else panic("out of range")
}

test "every city's clock agrees with the tz database from 2027 to 2037" {
  for city in City.all {
    reference = tzdata.load(city.zone) else panic("no such zone")
    for year in 2027..=2037 {
      // A change that the city's rule lacks would show on one of the weekly samples.
      start = Instant { minutes: calendar.year_start(year) * calendar.minutes_per_day }
      var samples = List.filled_by(53, week => start.plus(week * 7 * calendar.minutes_per_day))
      for jump in city.clock().jumps(year) { samples.extend([jump.instant.plus(-1), jump.instant]) }

      for instant in samples {
        expect (city, instant, city.clock().offset_at(instant) * 60)
          == (city, instant, reference.offset_at(moment(instant)).seconds)
      }
    }
  }
}

test "Riyadh works on Sunday and not on Friday" {
  workdays = City.riyadh.office(OfficeId(1)).workdays
  expect workdays.has(:sunday) and not workdays.has(:friday)
}
