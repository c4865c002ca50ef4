import ./calendar { Minute, Weekday }
import ./choice { Target }
import ./cities { City }
import ./helpers { board_with, day, moving, reading, weekly }
import ./move_words
import ./moves
import ./office { Length, OfficeId }
import ./fairness

fn sentences(board: Board) -> List<Text> {
  meeting = board.meetings[0]
  findings(board, meeting, row.rows_in(board, meeting, 2027)).map(it => "{it.title}: {it.detail}")
}

test "a series that always suits everyone has no findings" {
  expect sentences(board_with([:tokyo, :singapore], "2027-01-12 11:00")) == []
}

test "a wrong weekday across the date line is spelled out, and hides that day's holidays" {
  expect sentences(board_with([:apia, :los_angeles], "2027-01-11 10:00")) == [
    "Weekend in Los Angeles: Every meeting, at Sun 13:00 or Sun 14:00. Monday in Apia is Sunday there.",
  ]
}

test "the weeks between America's change and Europe's are found in spring and in autumn" {
  expect sentences(board_with([:paris, :toronto], "2027-01-12 22:00"))
      .filter(it => it.ends_with("Mar."))
    == [
      "Drifts late in Toronto: 3 of 52 meetings, at Tue 17:00, from 16 Mar to 23 Mar and on 2 Nov. Clocks in Toronto go forward on 14 Mar.",
    ]
}

test "an office that never changes its clocks drifts when the anchor does" {
  expect sentences(board_with([:los_angeles, :tokyo], "2027-01-12 16:00")) == [
    "Drifts early in Tokyo: 34 of 52 meetings, at Wed 08:00, from 17 Mar to 3 Nov. Clocks in Los Angeles go forward on 14 Mar.",
  ]
}

test "holidays are listed by each office's own date, and don't split a stretch" {
  expect sentences(board_with([:apia, :los_angeles], "2027-01-12 13:00")) == [
    "Drifts late in Los Angeles: 32 of 52 meetings, at Mon 17:00, from 15 Mar to 1 Nov. Clocks in Los Angeles go forward on 14 Mar.",
    "Independence Day in Apia: The meeting on Tue 1 Jun there falls on the holiday.",
    "Memorial Day in Los Angeles: The meeting on Mon 31 May there falls on the holiday.",
    "Labor Day in Los Angeles: The meeting on Mon 6 Sep there falls on the holiday.",
  ]
}

test "a band lasts for as long as the local time does" {
  board = board_with([:apia, :los_angeles], "2027-01-11 10:00")
  rows = row.rows_in(board, board.meetings[0], 2027)
  expect drift.bands(rows, board.offices[0]).map(it => (it.from, it.until)) == [(0, 52)]
  expect drift.bands(rows, board.offices[1]).map(it => (it.from, it.until))
    == [(0, 10), (10, 44), (44, 52)]
}

test "the findings have every awkward cell of the year, and nothing else" (
  anchor: City,
  other: City,
  weekday: Weekday,
  minute: Minute,
  length: Length,
) {
  var board = board_with([anchor], "2027-01-{11 + Int(weekday)} {words.time_text(minute)}")
  board.add_office(Office { ..other.office(OfficeId(0)), name: "Elsewhere" })
  meeting = Meeting { ..board.meetings[0], length }
  rows = row.rows_in(board, meeting, 2027)
  found = findings(board, meeting, rows)
  expect is_all_clear(rows) == (found.is_empty() and rows.all(it => it.timing is :at(_)))

  for office in board.offices {
    for verdict in Verdict.all {
      days = rows.filter(it => it.cell(office.id)?.verdict == verdict).map(it => it.day)
      listed = found.filter(it => it.verdict == verdict and it.title.ends_with(" in {office.name}"))
      expect listed.map(it => it.days) == match verdict {
        :in_hours => []
        :holiday => days.map(it => List.filled(1, it))
        else => [days].filter(it => not it.is_empty())
      }
    }

    // A date is within one of a drift's stretches exactly when it has drifted.
    visits = drift.visits(rows, office)
    for trouble in drift.troubles(visits, office, board.anchor_of(meeting.series)) {
      for visit in visits.filter(it => it.verdict != :holiday) {
        is_named = trouble.stretches.is_empty()
          or trouble.stretches.any(it => it.first <= visit.start.day() <= it.last)
        expect is_named == (visit.verdict == trouble.verdict)
      }
    }
  }
}

fn with_series(board: Board, series: Series) -> Board {
  var changed = board
  changed.update_meeting(Meeting { ..board.meetings[0], series })
  changed
}

test "trouble at three quarters of the meetings is a drift, and at any more it isn't" {
  board = board_with([:los_angeles, :tokyo], "2027-01-12 16:00")

  // 34 of the 52 are early in Tokyo. The first call-off is one of those, and the others aren't.
  var series = copy board.meetings[0].series
  series.call_off([day("2027-06-01")] + series.days_in(2027)[..7])
  expect sentences(with_series(board, series))[0].starts_with("Drifts early in Tokyo: 33 of 44 ")
  series.call_off([day("2027-12-28")])
  expect sentences(with_series(board, series))
    == ["Early in Tokyo: 33 of 43 meetings, at Wed 08:00, from 17 Mar to 3 Nov."]
}

test "trouble that a move makes is no drift, even just after the clocks change" {
  board = board_with([:london], "2027-01-12 10:00")
  series = moving(board.meetings[0].series, "2027-03-30", "2027-03-30 08:00")
  expect sentences(with_series(board, series))
    == ["Early in London: 1 of 52 meetings, at Tue 08:00, on 30 Mar."]
}

test "moving some meetings out of trouble doesn't make a drift of the rest" {
  board = board_with([:london], "2027-01-12 08:00")
  var series = copy board.meetings[0].series
  series = moves.move_dates(series, series.days_in(2027)[..12 + each(0, 20)], Target {
    reading: reading("2027-01-05 10:00"),
  })

  expect sentences(with_series(board, series)).map(it => it.starts_with("Early in London: "))
    == [true]
  expect not sentences(with_series(board, series))[0].contains("Clocks")
}

test "a drift is told apart from a move with the same verdict, and keeps its own cause" {
  board = board_with([:los_angeles, :tokyo], "2027-01-12 16:00")
  series = moving(board.meetings[0].series, "2027-02-02", "2027-02-02 14:30")
  expect sentences(with_series(board, series)) == [
    "Drifts early in Tokyo: 34 of 52 meetings, at Wed 08:00, from 17 Mar to 3 Nov. Clocks in Los Angeles go forward on 14 Mar.",
    "Early in Tokyo: 1 of 52 meetings, at Wed 07:30, on 3 Feb.",
  ]
}

test "a moved meeting's own length counts in its cells and its strain, and is given in the report" {
  board = board_with([:london], "2027-01-14 16:00")
  (planned, london) = (day("2027-12-30"), board.offices[0])
  series = moving(board.meetings[0].series, "2027-12-30", "2027-12-30 16:00", length: 100)
  late = Meeting { ..board.meetings[0], series }
  cell = row.row_on(board, late, planned).cells[0]
  expect cell.end == reading("2027-12-30 17:40") and cell.verdict == Verdict.late
  expect fairness.ledger(board, late, series, 2027).worst() == 40
  expect move_words.run_text(series, london, [planned])
    .ends_with("16:00 in London, for 1 h 40 min.")

  mixed = moving(series, "2027-12-23", "2027-12-23 16:00")
  expect move_words.run_text(mixed, london, [planned - 7, planned])
    .ends_with("in London, 1 of them for 1 h 40 min.")
}

test "a moved meeting's own length can take it into a holiday" {
  board = board_with([:los_angeles], "2027-01-13 10:00")
  series = moving(board.meetings[0].series, "2027-11-24", "2027-11-24 22:00", length: 121)
  meeting = Meeting { ..board.meetings[0], series }
  expect findings(board, meeting, row.rows_in(board, meeting, 2027)).map(it => it.title)
    == ["Thanksgiving in Los Angeles"]
}
