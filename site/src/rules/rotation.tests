import ./calendar { Minute, Weekday }
import ./cities { City }
import ./clock { Clock }
import ./helpers { board_with, calling_off, day, moving, repeating }
import ./office { Hours, Office }
import ./words

fn texts(board: Board) -> List<Text> {
  proposals(board, board.meetings[0], 2027).map(it => words.series_text(it.series))
}

test "a ledger adds up each attending office's strain, and leaves out dates that are called off" {
  board = board_with([:tokyo, :dubai, :honolulu], "2027-01-11 10:00")
  meeting = board.meetings[0]
  series = calling_off(meeting.series, "2027-01-11")

  // It's 05:00 in Dubai, which is two hours of night and two more before work, and Sunday in
  // Honolulu.
  ledger = fairness.ledger(board, meeting, series, 2027)
  expect ledger.held == 51
  expect ledger.shares.map(it => (it.strain, it.weekends))
    == [(0, 0), (51 * 8 * 60, 0), (51 * 24 * 60, 51)]
  expect fairness.ledger(
    board,
    Meeting { ..meeting, absent: [ledger.shares[2].office] },
    series,
    2027,
  ).worst() == 51 * 8 * 60
}

test "a longer meeting is more strain, and can run into a weekend" {
  board = board_with([:tokyo, :dubai], "2027-01-15 16:00")
  shares = [30, 180, 8 * 60].map(length => {
    meeting = Meeting { ..board.meetings[0], length }
    fairness.ledger(board, meeting, meeting.series, 2027).shares.map(it => it.strain / 53)
  })

  // It's 11:00 in Dubai. Eight hours end at midnight in Tokyo, and the last of them is night.
  expect shares == [[0, 0], [2 * 60, 0], [9 * 60, 2 * 60]]

  late = board_with([:tokyo], "2027-01-15 23:00")
  expect [60, 61].map(length => {
    meeting = Meeting { ..late.meetings[0], length }
    fairness.ledger(late, meeting, meeting.series, 2027).shares[0].weekends
  }) == [0, 53]
}

test "nothing is proposed for a meeting that suits everyone, or that nobody attends" {
  board = board_with([:tokyo, :singapore], "2027-01-12 11:00")
  expect texts(board) == []
  expect proposals(
    board,
    Meeting { ..board.meetings[0], absent: board.offices.map(it => it.id) },
    2027,
  ) == []
}

test "a wrong weekday is mended by the nearest day and time that suit everyone" {
  expect texts(board_with([:apia, :pago_pago], "2027-01-11 10:00")) == ["Every Tuesday at 10:00"]
  expect texts(board_with([:pago_pago, :apia], "2027-01-15 18:00")) == ["Every Thursday at 16:00"]
}

test "the next best time is proposed if the best would one day be skipped" {
  var board = board_with([:london], "2027-01-10 12:00")
  board.update_office(Office {
    ..board.offices[0],
    workdays: Weekday.all,
    hours: Hours { opens: 60, closes: 150 },
  })

  // 01:00 and 01:30 are in hours, but each needs a choice on two Sundays.
  expect texts(board)[0] == "Every Sunday at 02:00"
}

test "three offices a third of a day apart end up with the same strain" {
  var board = board_with([:lagos, :tokyo, :los_angeles], "2027-01-13 12:00")
  board.update_office(Office { ..board.offices[2], clock: Clock { standard: -7 * 60 } })
  choices = proposals(board, board.meetings[0], 2027)
  chosen = choices[recommended(choices)]
  strains = chosen.ledger.shares.map(it => it.strain)
  expect chosen.series.turns.size == 3

  // 52 meetings don't divide by three, so one turn comes round once more than the others.
  expect (strains.max() else 0) - (strains.min() else 0) <= 6 * 60
}

test "a rotation isn't recommended over a single time that's easier on everyone" {
  board = board_with([:paris, :denver], "2027-01-13 19:00")
  choices = proposals(board, board.meetings[0], 2027)

  // That costs each about half an hour, and 15:00 and 18:00 in turn cost each an hour.
  expect words.series_text(choices[recommended(choices)].series) == "Every Wednesday at 16:30"
}

test "no plan on offer would spare one office more than the recommended one, at no cost to another" (
  a: City,
  b: City,
  c: City,
  minute: Minute,
) {
  board = board_with([a, b, c], "2027-01-13 {words.time_text(minute)}")
  series = repeating(board.meetings[0].series, :monthly(:second))
  choices = proposals(board, Meeting { ..board.meetings[0], series }, 2027)
  for other in choices {
    // Every plan has twelve meetings, so the totals can be compared.
    shares = choices[recommended(choices)].ledger.shares
    savings = List.filled_by(3, i => shares[i].strain - other.ledger.shares[i].strain)
    expect savings.any(it => it < 0) or savings.all(it => it == 0)
  }
}

test "no pair of times is easier on the worst-off office than the pair that's proposed" {
  board = board_with([:tokyo, :lagos, :sao_paulo], "2027-01-13 12:00")
  meeting = board.meetings[0]
  proposed = proposals(board, meeting, 2027).first_where(it => it.series.turns.size == 2)
    else panic("no pair")
  for first in 0..48 {
    for second in first + 6..min(48, first + 43) {
      series = meeting.series.rescheduled(meeting.series.day, [first * 30, second * 30])
      expect fairness.ledger(board, meeting, series, 2027).worst() >= proposed.ledger.worst()
    }
  }
}

test "a proposal keeps the anchor and the repeat, and never needs a choice" (
  a: City,
  b: City,
  c: City,
  minute: Minute,
  weekday: calendar.Weekday,
  week: calendar.Week,
) {
  board = board_with([a, b, c], "2027-01-{11 + Int(weekday)} {words.time_text(minute)}")
  meeting = Meeting {
    ..board.meetings[0],
    series: repeating(board.meetings[0].series, :monthly(week)),
  }

  for proposal in proposals(board, meeting, 2027) {
    expect proposal.series.anchor == meeting.series.anchor
      and proposal.series.repeat == :monthly(week)
    expect proposal.ledger.held == 12
  }
}

test "a proposal keeps a fortnightly series' weeks, and its dates that are called off" {
  board = board_with([:london, :apia, :los_angeles], "2027-01-13 14:00")
  series = calling_off(repeating(board.meetings[0].series, :fortnightly), "2027-01-27")
  choices = proposals(board, Meeting { ..board.meetings[0], series }, 2027)
  expect choices.size == 4
  for choice in choices {
    expect choice.series.days_in(2027) == series.days_in(2027) and choice.ledger.held == 25
  }
}

test "proposed turns are on the half hour, and at least three hours apart" (
  a: City,
  b: City,
  c: City,
) {
  board = board_with([a, b, c], "2027-01-13 03:10")
  meeting = Meeting {
    ..board.meetings[0],
    series: repeating(board.meetings[0].series, :monthly(:second)),
  }

  choices = proposals(board, meeting, 2027)
  expect not choices.is_empty()
  for choice in choices {
    turns = choice.series.turns
    expect turns.all(minute => minute % 30 == 0)
    for i in 1..turns.size {
      expect turns[i] - turns[i - 1] >= 3 * 60 and turns[i] - turns[0] <= 21 * 60
    }
  }
}

test "a proposal's figures leave out a meeting that a call-off will follow it to" {
  board = board_with([:apia, :pago_pago], "2028-01-03 10:00")
  meeting = Meeting {
    ..board.meetings[0],
    series: calling_off(board.meetings[0].series, "2028-12-25"),
  }

  proposal = proposals(board, meeting, 2028)[0]
  expect proposal.series.called_off == [day("2028-12-26")] and proposal.ledger.held == 51

  // Accepting it passes it through the same rule, which has nothing left to move.
  expect call_offs.follow(board, meeting, proposal.series, none) == proposal.series
}

fn with_move(board: Board, series: Series, date: Str, to: Str) -> Meeting {
  Meeting { ..board.meetings[0], series: moving(series, date, to) }
}

test "a proposal counts a moved meeting where it is, and offers no rotation on its account" {
  board = board_with([:apia, :pago_pago], "2027-01-11 10:00")
  meeting = with_move(board, board.meetings[0].series, "2027-06-07", "2027-06-09 18:00")
  choices = proposals(board, meeting, 2027)
  expect choices.map(it => words.series_text(it.series)) == ["Every Tuesday at 10:00"]
  expect choices[0].series.moves.get(day("2027-06-08"))
    == meeting.series.moves.get(day("2027-06-07"))
  expect choices[0].ledger.held == 52
    and choices[0].ledger.shares.map(it => it.strain) == [120, 120]
}

test "a proposal doesn't go to a weekday that would drop a move, in any year" {
  board = board_with([:apia, :pago_pago], "2027-01-11 10:00")
  series = repeating(board.meetings[0].series, :monthly(:first))

  // June 2027 begins on a Tuesday, so its first Friday is the nearest that's within three days.
  meeting = with_move(board, series, "2027-06-07", "2027-06-08 10:00")
  expect proposals(board, meeting, each(2027, 2030)).map(it => words.series_text(it.series))
    == ["First Friday of the month at 10:00"]
}

test "a rotation's other dates keep their turns round a moved meeting" {
  board = board_with([:london], "2027-01-13 10:00")
  plan = board.meetings[0].series.rescheduled(day("2027-01-13"), [60, 300, 540])
  moved = moving(plan, "2027-01-20", "2027-01-21 12:00")
  expect moved.next_days(plan.day, 5).map(it => moved.target_on(it).reading.minute())
    == [60, 720, 540, 60, 300]
}
