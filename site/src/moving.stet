// The move that's being drawn up for some of a meeting's dates. Nothing is saved until it's
// confirmed.
import widgets/toasts
import ./changes
import ./rules/board { Meeting }
import ./rules/calendar { Day }
import ./rules/choice { Pick, Target }
import ./rules/clock { Clock, Reading }
import ./rules/entry { Context }
import ./rules/findings { Finding }
import ./rules/moves
import ./rules/office { Office }
import ./rules/ranges { TypedLength }
import ./rules/retime
import ./rules/series { Series }
import ./rules/suggestions
import ./saved
import ./shown

// `to` is the new time for the first of the picked dates, and `mistake` says why there's none.
// `length` goes with that time, if an end was typed.
pub data Draft {
  meeting: Meeting,
  picked: List<Day>,
  offer: Offer? = none,
  to: Target? = none,
  length: TypedLength? = none,
  mistake: Text? = none,
}

// The finding that a draft's dates came from, and the time that was suggested for it if any fits.
pub data Offer { finding: Finding, suggestion: Reading? }

// What confirming would do.
pub type Outcome = waiting | refused(Text) | ready(Series)

pub var draft: Draft? = none

pub fn Draft.days(self) -> List<Day> { moves.movable(@meeting.series, @picked) }

pub fn Draft.outcome(self, anchor: Office) -> Outcome {
  if @mistake is some(text) { return :refused(text) }
  if @days().is_empty() {
    return :refused("These dates are all called off. Pick one alone to hold it at a new time.")
  }

  to = @to else return :waiting
  moved = moves.move_dates(@meeting.series, @days(), to, length: @length?.minutes) catch refusal {
    return :refused(refusal.explain(@meeting.series, anchor.name))
  }

  :ready(moved)
}

// The series whose row is shown for `first`. A date that's off has the times that it would be held
// at.
pub fn Draft.preview(self, first: Day, anchor: Office) -> Series {
  if @outcome(anchor) is :ready(moved) { return moved }
  var held = @meeting.series
  held.set_called_off(first, false)
  held
}

// It starts with the date in the table.
pub fn open(meeting: Meeting) {
  @draft = Draft { meeting, picked: [shown.row_day(meeting.series)] }
}

// The dates of the year that's showing, and the one in the table, which may be in another year.
pub fn days_on_offer(plan: Series) -> List<Day> {
  Set.of(plan.days_in(shown.year) + [shown.row_day(plan)]).keys().sorted()
}

pub fn open_for(meeting: Meeting, finding: Finding) {
  suggestion = if finding.verdict == :holiday {
    suggestions.for_holiday(saved.board, meeting, finding.days[0])
  } else {
    suggestions.for_hours(saved.board, meeting, finding.days)
  }

  @draft = Draft {
    meeting,
    picked: finding.days,
    offer: Offer { finding, suggestion },
    to: suggestion.map(reading => Target { reading }),
  }
}

pub fn close() { @draft = none }

// A time that was typed for one date isn't kept for another.
pub fn pick(from: Day, through: Day) {
  current = @draft else return
  picked = days_on_offer(current.meeting.series).filter(day => from <= day <= max(from, through))
  var changed = Draft { meeting: current.meeting, picked }
  if changed.days().first() == current.days().first() {
    changed.to = current.to
    changed.length = current.length
  }

  @draft = changed
}

// Returns what that office's field was showing, for the parts that aren't typed. The last time is
// forgotten at once, so that a mistake or a canceled choice can't confirm it. A time without an end
// keeps the length that the row was showing.
pub fn begin_entry(office: Office) -> Context? {
  current = copy (try @draft)
  first = try current.days().first()
  anchor = saved.board.anchor_of(current.meeting.series)
  plan = current.preview(first, anchor)
  context = retime.context(plan, first, anchor.clock, office.clock, shown.year)
  length = if current.outcome(anchor) is :ready(_) { current.length } else { none }
  @draft = Draft { ..current, to: none, length, mistake: none }
  context
}

pub fn set_mistake(message: Text) {
  if edit @draft is some(current) { current.mistake = message }
}

pub fn set_time(typed_on: Clock, typed: Reading, pick: Pick?, length: TypedLength?) {
  if edit @draft is some(current) {
    anchor = saved.board.anchor_of(current.meeting.series).clock
    current.to = moves.typed_target(anchor, typed_on, typed, pick)
    if length is not none { current.length = length }
  }
}

pub fn confirm() {
  current = copy (@draft else return)
  anchor = copy saved.board.anchor_of(current.meeting.series)
  :ready(moved) = current.outcome(anchor) else return
  close()
  changes.change_meeting(current.meeting.id, it => it.series = moved)

  open_count = current.days().count(day => moved.timing_on(day, anchor.clock) is :undecided)
  news = "Moved {current.days().size.with_noun("meeting", "meetings")}."
  if open_count == 0 {
    toasts.show(news, kind: :success)
  } else {
    toasts.show(
      "{news} {open_count.with_noun("date needs", "dates need")} a choice.",
      kind: :warning,
    )
  }
}

pub fn call_off() {
  current = @draft.take() else return
  changes.change_meeting(current.meeting.id, it => it.series.call_off(current.picked))
  toasts.show("Called off {current.picked.size.with_noun("meeting", "meetings")}.", kind: :success)
}
