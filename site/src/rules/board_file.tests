import ./helpers { board_with, day, moving, reading, utc }

test "a board reads back with its choices, unless two things have one id" {
  var board = board_with([:auckland, :london], "2027-01-03 02:30")
  var meeting = copy board.meetings[0]
  meeting.series.choose(reading("2027-04-04 02:30"), board.offices[0].clock, :later)
  board.update_meeting(meeting)
  text = json.encode(board)
  expect read_board(text) == board and not board.meetings[0].series.choices.is_empty()
  expect read_board(text.replace(`"id":2`, `"id":1`)) is none
}

test "a file is a table exactly when it has all that the page saves, whatever else it has" (
  has_offices: Bool,
  has_meetings: Bool,
  has_next_id: Bool,
  other: Text,
) {
  members: List<Text> = [
    if has_offices { `"offices":[],` } else { "" },
    if has_meetings { `"meetings":[],` } else { "" },
    if has_next_id { `"next_id":1,` } else { "" },
  ]

  text = "\{{members.join("")}\"other\":{json.quote(other)}}"
  expect read_board(json.encode(Board())) == Board()
  expect (read_board(text) is not none) == (has_offices and has_meetings and has_next_id)
}

test "a table opens with just those of its called-off dates that the calendar has" (
  days: List<Int>,
) {
  listed = days + [10_591, 10_592, day("2027-01-18"), 47_846, 47_847]
  text = json.encode(board_with([:apia], "2027-01-11 09:00"))
    .replace(`"called_off":[]`, "\"called_off\":{json.encode(listed)}")
  board = read_board(text) else panic("refused")
  expect board.meetings[0].series.called_off
    == listed.filter(it => day("1999-01-01") <= it <= day("2100-12-31"))
}

test "a table reads back with its moves, but for any that are off the calendar or the series" {
  var board = board_with([:apia], "2027-01-11 09:00")
  plain = copy board
  series = moving(board.meetings[0].series, "2027-06-07", "2027-06-08 10:00")
  board.update_meeting(Meeting { ..board.meetings[0], series })
  text = json.encode(board)
  expect read_board(text) == board and board != plain

  (planned, landing) = (day("2027-06-07"), reading("2027-06-08 10:00").minutes)
  for far in [Int.min_value(), Int.max_value()] {
    expect read_board(text.replace("[{planned},", "[{far},")) == plain
    expect read_board(text.replace("{landing}", "{far}")) == plain
  }

  expect read_board(text.replace("[{planned},", "[{planned + 1},")) == plain
}

test "a table that was saved before meetings could be moved still opens" {
  board = board_with([:apia], "2027-01-11 09:00")
  text = json.encode(board).replace(`,"moves":[]`, "")
  expect not text.contains("moves") and read_board(text) == board
}

test "a moved meeting reads back with its own length, and one that was saved without any has none" {
  var board = board_with([:apia], "2027-01-11 09:00")
  series = moving(board.meetings[0].series, "2027-06-07", "2027-06-08 10:00", length: 95)
  board.update_meeting(Meeting { ..board.meetings[0], series })
  text = json.encode(board)
  expect read_board(text) == board
  expect read_board(text.replace(`"length":95`, `"length":481`)) is none

  older = read_board(text.replace(`,"length":95`, "")) else panic("refused")
  expect older.meetings[0].length_on(day("2027-06-07")) == 60
}
