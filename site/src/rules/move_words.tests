import ./cities { City }
import ./helpers { day, moving, reading, weekly }
import ./office { OfficeId }

test "a moved meeting's mark has its own turn's time, and goes by the date that its cell shows" {
  santiago = City.santiago.office(OfficeId(1))
  turns = weekly(santiago.id, "2027-08-29 09:00").with_turns([9 * 60, 18 * 60])
  (planned, skipped) = (day("2027-09-05"), reading("2027-09-05 00:30"))
  var series = moving(turns, "2027-09-05", "2027-09-05 00:30")
  expect moved_mark(series, santiago, planned) == "Moved from 18:00 in Santiago"

  // That's 23:30 on the Saturday.
  series.choose_for_move(planned, skipped, santiago.clock, :earlier)
  expect moved_mark(series, santiago, planned) == "Moved from Sun 5 Sep"
}
