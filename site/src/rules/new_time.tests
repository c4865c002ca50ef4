import ./cities { City }
import ./helpers { board_with, day, moving, reading, utc }
import ./office { OfficeId }

// It repeats 01:00 to 02:00 on 31 October.
const london = City.london.office(OfficeId(1))
const sundays = board_with([:london], "2027-10-31 09:00").meetings[0]
const october = day("2027-10-31")

test "an hour that the anchor repeats is picked exactly, for a series or for a moved meeting" {
  instant = utc(each("2027-10-31 00:30", "2027-10-31 01:30"))
  :whole_series(retimed) = picked(sundays, october, london, instant) else panic("not the series")
  expect retimed.turns == [90] and retimed.timing_on(october, london.clock) == :at(instant)

  meeting = Meeting { ..sundays, series: moving(sundays.series, "2027-10-31", "2027-10-31 12:00") }
  :one_meeting(moved) = picked(meeting, october, london, instant) else panic("not the meeting")
  expect moved.turns == [9 * 60] and moved.timing_on(october, london.clock) == :at(instant)
}

test "picking the hour that a meeting already has changes nothing" {
  expect picked(sundays, october, london, utc("2027-10-31 09:00")) == :already_there
}

fn typed_for_move(start: Str, length: Length?) -> Effect? {
  meeting = Meeting { ..sundays, series: moving(sundays.series, "2027-10-31", "2027-11-01 12:00") }
  typed(meeting, october, london, london.clock, reading(start), none, length)
}

test "a moved meeting moves again only for another time or length, and only if it has room" {
  expect typed_for_move("2027-11-01 12:00", each(none, some(60))) is some(:already_there)
  expect typed_for_move("2027-11-01 12:00", 90) is some(:one_meeting(_))
  expect typed_for_move("2027-11-07 12:00", none) is some(:refused(_))
  expect typed_for_move("2027-10-31 01:30", none) is none
}
