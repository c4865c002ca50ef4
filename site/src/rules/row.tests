import ./helpers { board_with, day, reading }

test "a row gives each office its own day, time and verdict" {
  board = board_with([:apia, :kathmandu, :los_angeles], "2027-01-11 09:00")
  row = row_on(board, board.meetings[0], day("2027-01-11"))
  expect row.cells.map(it => it.start)
    == ["2027-01-11 09:00", "2027-01-11 01:45", "2027-01-10 12:00"].map(reading)
  expect row.cells.filter_map(it => it.verdict) == [:in_hours, :night, :weekend]
}

test "an office that doesn't attend has a time, but no verdict" {
  board = board_with([:apia, :los_angeles], "2027-01-11 09:00")
  row = row_on(board, Meeting { ..board.meetings[0], absent: [OfficeId(2)] }, day("2027-01-11"))
  expect row.cells[1].start == reading("2027-01-10 12:00") and row.cells[1].verdict is none
}

test "through the year the anchor's time stays, and the others drift" {
  board = board_with([:new_york, :london], "2027-01-12 11:00")
  rows = rows_in(board, board.meetings[0], 2027)
  expect rows.size == 52 and rows.all(row => row.cells[1].start.minute() == 11 * 60)
  expect rows.filter(row => row.cells[0].start.minute() == 15 * 60).map(row => row.day)
    == ["2027-03-16", "2027-03-23", "2027-11-02"].map(day)
}

test "a cell's end is what its own clock reads then, even if that changes during the meeting" {
  board = board_with([:london, :los_angeles], "2027-03-28 00:30")
  row = row_on(board, board.meetings[0], day("2027-03-28"))
  expect row.cells.map(it => it.end) == ["2027-03-28 02:30", "2027-03-27 18:30"].map(reading)
}
