import ./calendar { Weekday }
import ./helpers { board_with, calling_off, day, reading, repeating }
import ./office { Holiday, Office, OfficeId }

// The dates that are off once the board's meeting has gone from `before` to `start`.
fn off_after(board: Board, before: Series, start: Str, absent: List<OfficeId> = []) -> List<Day> {
  var changed = before
  changed.retime(before.day, reading(start))
  meeting = Meeting { ..board.meetings[0], series: before, absent }
  follow(board, meeting, changed, changed.day).called_off
}

fn with_holiday(board: Board, date: Str) -> Board {
  var changed = board
  holidays: List<Holiday> = [Holiday { name: "Feast", date: :once(day(date)) }]
  changed.update_office(Office { ..board.offices[0], workdays: Weekday.all, holidays })
  changed
}

test "a call-off moves up to three days either way, and no further" {
  board = board_with([:tokyo], "2027-01-13 10:00")
  before = calling_off(board.meetings[0].series, "2027-06-16")
  for (start, holiday, off) in [
    ("2027-01-10", "2027-06-13", "2027-06-13"),
    ("2027-01-16", "2027-06-19", "2027-06-19"),
    ("2027-01-10", "2027-06-20", "2027-06-16"),
    ("2027-01-16", "2027-06-12", "2027-06-16"),
  ] {
    expect off_after(with_holiday(board, holiday), before, "{start} 10:00") == [day(off)]
  }
}

test "a call-off doesn't move to a week in which the series no longer meets" {
  board = with_holiday(board_with([:tokyo], "2027-01-13 10:00"), "2027-01-28")
  before = calling_off(repeating(board.meetings[0].series, :fortnightly), "2027-01-27")
  expect off_after(board, before, "2027-01-14 10:00") == [day("2027-01-28")]
  expect off_after(board, before, "2027-01-21 10:00") == [day("2027-01-27")]
}

test "only the holiday of an office that attends counts, and by its own date" {
  board = board_with([:tokyo, :los_angeles], "2028-01-03 10:00")
  before = calling_off(board.meetings[0].series, "2028-12-25")
  expect off_after(board, before, "2028-01-04 10:00") == [day("2028-12-26")]
  expect off_after(board, before, "2028-01-04 10:00", absent: [OfficeId(2)]) == [day("2028-12-25")]
  expect off_after(board, before, "2028-01-04 18:00") == [day("2028-12-25")]
}

test "a meeting that's marked Weekend, or is waiting for a choice, takes no call-off" {
  board = board_with([:london], "2027-01-08 10:00")
  before = calling_off(board.meetings[0].series, "2027-12-24")
  expect off_after(board, before, "2027-01-09 10:00") == [day("2027-12-24")]

  feast = with_holiday(board, "2027-10-31")
  autumn = calling_off(board.meetings[0].series, "2027-10-29")
  expect off_after(feast, autumn, "2027-01-10 01:30") == [day("2027-10-29")]
  expect off_after(feast, autumn, "2027-01-10 03:30") == [day("2027-10-31")]
}

test "a call-off that had already lapsed stays where it is, and another can join it" {
  board = board_with([:london], "2028-01-03 10:00")
  lapsed = calling_off(board.meetings[0].series, "2028-12-27")
  expect off_after(board, lapsed, "2028-01-04 10:00") == [day("2028-12-27")]

  both = calling_off(calling_off(board.meetings[0].series, "2028-12-25"), "2028-12-26")
  expect off_after(board, both, "2028-01-04 10:00") == [day("2028-12-26")]
}
