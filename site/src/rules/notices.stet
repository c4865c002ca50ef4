// What the page says after a change, when that has done something that isn't plain to see.
import ./moves
import ./new_time { Effect }
import ./ranges { TypedLength }
import ./series { Series }
import ./words

pub type Notice = news(Text) | warning(Text)

// What a change to a series has done to its call-offs and its moved meetings.
pub fn side_effects(before: Series, after: Series) -> List<Notice> {
  lapsed_call_offs(before, after) + dropped_moves(before, after) + crowded_moves(before, after)
}

// A call-off that has lost its meeting has gone to another, unless it's still on its old date.
fn lapsed_call_offs(before: Series, after: Series) -> List<Notice> {
  lapsed = before.called_off.filter(day => before.lapses_in(after, day)).sorted()
  var notices = List<Notice>()
  followed =
    lapsed.filter(day => not after.called_off.has(day)).map(day => after.nearest_weekday(day))
  if not followed.is_empty() {
    notices.push(
      :news(
        "The meeting still falls on a holiday, so it's now called off on {words.full_days_text(followed)}."
      )
    )
  }

  left = lapsed.filter(day => after.called_off.has(day))
  if not left.is_empty() {
    notices.push(
      :warning(
        "You called off {words.full_days_text(left)}, but the series now has other dates, which are held. Check its holidays again."
      )
    )
  }

  notices
}

fn dropped_moves(before: Series, after: Series) -> List<Notice> {
  dropped = before.dropped_by(after).map(move => move.to.reading.day()).sorted()
  if dropped.is_empty() { return [] }
  [
    :warning(
      "Dropped {dropped.size.with_noun("move", "moves")}, to {words.full_days_text(dropped)}, since the series no longer meets within three days of what was planned. Undo takes that back."
    ),
  ]
}

// One that had no room before the change has been warned of already.
fn crowded_moves(before: Series, after: Series) -> List<Notice> {
  was_crowded = Set.of(moves.crowded(before).map(day => day + before.shift_to(after)))
  crowded = moves.crowded(after).filter(day => not was_crowded.has(day))
  if crowded.is_empty() { return [] }

  landings = crowded.map(day => after.target_on(day).reading.day())
  [
    :warning(
      "What you moved to {words.full_days_text(landings)} stays there, but is now on or beyond the date of the meeting before or after it."
    ),
  ]
}

// The row won't show the time that was entered if a moved meeting has replaced that very date.
pub fn hidden_by_move(retimed: Series) -> List<Notice> {
  move = retimed.moves.get(retimed.day) else return []
  [
    :news(
      "The series has changed, but its meeting for {words.day_text(retimed.day)} stays where you moved it, on {words.day_text(move.to.reading.day())}."
    ),
  ]
}

// Which dates have taken a length that a clock change has altered.
pub fn altered_length(length: TypedLength?, effect: Effect) -> List<Notice> {
  typed = length else return []
  note = typed.clock_note else return []
  lasts = "lasts {words.length_text(typed.minutes)}"
  outcome = match effect {
    :whole_series(plan) if plan.has_own_lengths() => "The meeting {lasts}, and the series' other dates do too, unless they were moved with a length of their own."
    :whole_series(_) => "The meeting {lasts}, and the series' other dates do too."
    :one_meeting(_) | :already_there => "Only this meeting {lasts}."
    :refused(_) => return []
  }

  [:warning("{note} {outcome}")]
}
