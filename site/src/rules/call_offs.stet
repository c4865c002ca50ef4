// What becomes of the dates that are called off, when a series is given other dates.
import ./board { Board, Meeting }
import ./calendar { Day }
import ./office { Verdict }
import ./row
import ./series { Series }

// The series that `meeting` gets when it's changed to `changed`. A call-off that's left with no
// meeting to stop goes to the one nearby, if that's on a holiday too. `typed` is the date of the
// meeting whose time was entered, which is held.
pub fn follow(board: Board, meeting: Meeting, take changed: Series, typed: Day?) -> Series {
  claim identical(result.with_call_offs(changed.called_off), changed)

  // Each call-off that should move does, and its old date is forgotten. The others stay.
  claim every off in changed.called_off {
    every day: Day {
      if should_move(board, meeting, changed, typed, off, day) {
        result.called_off.has(day) and not result.called_off.has(off)
      }
    }
  }

  claim every off in changed.called_off {
    result.called_off.has(off)
      or any day in result.called_off { should_move(board, meeting, changed, typed, off, day) }
  }

  claim every day in result.called_off {
    changed.called_off.has(day)
      or any off in changed.called_off { should_move(board, meeting, changed, typed, off, day) }
  }

  // No meeting is lost unless it's on a holiday for an office that attends.
  claim every day in result.called_off {
    changed.called_off.has(day) or is_on_holiday(board, meeting, changed, day)
  }

  days = changed.called_off.map(off => destination(board, meeting, changed, typed, off))

  // So a call-off that moves is never put back by another.
  prove every day in days {
    changed.meets_on(day) or destination(board, meeting, changed, typed, day) == day
  }

  changed.with_call_offs(Set.of(days).keys())
}

spec fn should_move(
  board: Board,
  meeting: Meeting,
  changed: Series,
  typed: Day?,
  off: Day,
  day: Day,
) -> Bool {
  meeting.series.called_off.has(off)
    and not meeting.series.moves.has(off)
    and meeting.series.meets_on(off)
    and changed.anchor == meeting.series.anchor
    and not changed.meets_on(off)
    and -3 <= day - off <= 3
    and changed.meets_on(day)
    and day != typed
    and is_on_holiday(board, meeting, changed, day)
}

fn destination(board: Board, meeting: Meeting, changed: Series, typed: Day?, off: Day) -> Day {
  claim result == off or should_move(board, meeting, changed, typed, off, result)
  claim every day: Day {
    if should_move(board, meeting, changed, typed, off, day) { result == day }
  }

  if not meeting.series.lapses_in(changed, off) { return off }
  day = changed.nearest_weekday(off)
  if not changed.meets_on(day) or day == typed { return off }
  if is_on_holiday(board, meeting, changed, day) { day } else { off }
}

// Whether the table would mark that date's meeting Holiday, if it were held. One that's waiting for
// a choice has no mark.
fn is_on_holiday(board: Board, meeting: Meeting, plan: Series, day: Day) -> Bool {
  spec timing = plan.with_call_offs([]).timing_on(day, board.anchor_of(plan).clock)

  claim result
    == (timing is :at(start) and any office in board.offices {
      meeting.includes(office.id)
        and office.judge(start, plan.length_on(day, meeting.length)) == :holiday
    })

  if_held = Meeting { ..meeting, series: plan.with_call_offs([]) }
  row.row_on(board, if_held, day).cells.any(it => it.verdict == Verdict.holiday)
}
