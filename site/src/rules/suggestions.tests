import ./calendar { Weekday }
import ./helpers { board_with, day, moving, reading }
import ./office { Holiday, Hours, OfficeId }

// Gives the first office these hours, a holiday on each of these dates, and no weekend.
fn always_open(board: Board, hours: Hours, holidays: [Str] = []) -> Board {
  var changed = board
  changed.update_office(Office {
    ..board.offices[0],
    workdays: Weekday.all,
    hours,
    holidays: holidays.map(date => Holiday { name: "Feast", date: :once(day(date)) }),
  })

  changed
}

const office_hours = Hours { opens: 9 * 60, closes: 17 * 60 }

test "a holiday's meeting goes to the nearest clear day, and the later of two" {
  board = board_with([:tokyo], "2027-01-13 10:15")
  for (holidays, suggested) in [
    (List<Str>(), "2027-06-17"),
    (["2027-06-17"], "2027-06-15"),
    (["2027-06-15", "2027-06-17"], "2027-06-18"),
  ] {
    feasting = always_open(board, office_hours, holidays + ["2027-06-16"])
    expect for_holiday(feasting, board.meetings[0], day("2027-06-16"))
      == reading("{suggested} 10:15")
  }
}

test "a clear day goes by each attendee's own date" {
  board = board_with([:los_angeles, :tokyo], "2027-01-14 17:00")

  // Friday in Los Angeles is Saturday in Tokyo.
  thanksgiving = day("2027-11-25")
  expect for_holiday(board, board.meetings[0], thanksgiving) == reading("2027-11-24 17:00")
  expect for_holiday(board, Meeting { ..board.meetings[0], absent: [OfficeId(2)] }, thanksgiving)
    == reading("2027-11-26 17:00")
}

test "no day is suggested that needs a choice, or that's beyond the next meeting" {
  board = board_with([:london], "2027-01-09 01:30")
  feast = always_open(board, office_hours, ["2027-03-27"])
  expect for_holiday(feast, board.meetings[0], day("2027-03-27")) == reading("2027-03-26 01:30")

  dates = List.filled_by(13, i => "2027-06-{(6 + i).zero_pad(2)}")
  fortnight = always_open(board, office_hours, dates.map(it => it[..]))
  expect for_holiday(fortnight, board.meetings[0], day("2027-06-12")) is none
}

test "the hour is the nearest half hour that suits every date, and the later of two" {
  board = board_with([:london, :new_york], "2027-01-13 12:10")
  meeting = board.meetings[0]
  expect for_hours(board, meeting, [day("2027-03-17")]) == reading("2027-03-17 13:00")
  expect for_hours(board, meeting, ["2027-03-17", "2027-03-31"].map(day))
    == reading("2027-03-17 14:00")

  between = board_with([:london], "2027-01-13 12:15")
  expect for_hours(between, between.meetings[0], [day("2027-03-17")]) == reading("2027-03-17 12:30")
}

test "no hour is suggested that needs a choice, or on a weekend" {
  board = board_with([:london], "2027-01-10 00:10")
  small_hours = always_open(board, Hours { opens: 60, closes: 4 * 60 })
  expect for_hours(small_hours, board.meetings[0], ["2027-10-24", "2027-10-31"].map(day))
    == reading("2027-10-24 02:00")
  expect for_hours(board, board.meetings[0], [day("2027-10-24")]) is none
}

test "a meeting that has been moved is suggested a time on the date where it is now" {
  board = board_with([:london], "2027-01-10 07:00")
  series = moving(board.meetings[0].series, "2027-06-06", "2027-06-08 19:00")
  expect for_hours(board, Meeting { ..board.meetings[0], series }, [day("2027-06-06")])
    == reading("2027-06-08 16:00")
}

test "a suggestion leaves room for each meeting's own length" {
  board = board_with([:london], "2027-01-14 19:00")
  (first, second) = (day("2027-06-10"), day("2027-06-17"))
  series = moving(board.meetings[0].series, "2027-06-17", "2027-06-17 22:00", length: 150)
  meeting = Meeting { ..board.meetings[0], series }
  expect for_hours(board, meeting, [first]) == reading("2027-06-10 16:00")
  expect for_hours(board, meeting, [first, second]) == reading("2027-06-10 14:30")

  // It runs past midnight, so it can't begin on the day before the holiday.
  feast = always_open(board, office_hours, ["2027-06-18"])
  expect for_holiday(feast, meeting, second) == reading("2027-06-16 22:00")
}
