import ./helpers { board_with, day, reading, utc }

test "a board reads back with its choices, unless two things have one id" {
  var board = board_with([:auckland, :london], "2027-01-03 02:30")
  var meeting = copy board.meetings[0]
  meeting.series.choose(reading("2027-04-04 02:30"), board.offices[0].clock, :later)
  board.update_meeting(meeting)
  text = json.encode(board)
  expect read_board(text) == board and not board.meetings[0].series.choices.is_empty()
  expect read_board(text.replace(`"id":2`, `"id":1`)) is none
}
