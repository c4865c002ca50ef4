// Decides what takes a new time that's typed or picked in a row: just that date's meeting if it has
// been moved, and otherwise the whole series.
import ./board { Meeting }
import ./calendar { Day }
import ./choice { Pick, Target }
import ./clock { Clock, Instant, Reading }
import ./moves
import ./office { Length, Office }
import ./retime
import ./series { Series }

// The first two have the series as it would be afterwards.
pub type Effect = whole_series(Series) | one_meeting(Series) | already_there | refused(reason: Text)

// It's none if the time needs a pick, and none is given.
pub fn typed(
  meeting: Meeting,
  day: Day,
  anchor: Office,
  typed_on: Clock,
  reading: Reading,
  pick: Pick?,
  length: Length?,
) -> Effect? {
  claim if result is some(effect) {
    (effect is :whole_series(_)) == not meeting.series.moves.has(day)
  }

  if meeting.series.moves.has(day) {
    to = try moves.typed_target(anchor.clock, typed_on, reading, pick)
    move_again(meeting, day, anchor, to, length)
  } else {
    :whole_series(try retime.retime(meeting.series, day, anchor.clock, typed_on, reading, pick))
  }
}

// Picking an hour is like typing it under the anchor, with any choice already made.
pub fn picked(meeting: Meeting, day: Day, anchor: Office, instant: Instant) -> Effect {
  claim (result is :already_there) == (meeting.series.timing_on(day, anchor.clock) == :at(instant))
  claim if result is :whole_series(plan) {
    not meeting.series.moves.has(day)
      and plan.planned_timing_on(plan.day, anchor.clock) == :at(instant)
  }

  if meeting.series.timing_on(day, anchor.clock) == :at(instant) { return :already_there }
  to = Target.at(instant, anchor.clock)
  typed(meeting, day, anchor, anchor.clock, to.reading, to.choice?.pick, none) else never
}

// A time that changes nothing leaves the meeting in its run.
fn move_again(meeting: Meeting, day: Day, anchor: Office, to: Target, length: Length?) -> Effect {
  plan = meeting.series
  is_as_long = length is none or length == meeting.length_on(day)
  if is_as_long and to.timing(anchor.clock) == plan.timing_on(day, anchor.clock) {
    return :already_there
  }

  moved = moves.move_dates(plan, [day], to, length: length) catch refusal {
    return :refused(refusal.explain(plan, anchor.name))
  }

  :one_meeting(moved)
}
