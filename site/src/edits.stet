// What each button and setting does to a meeting.
import widgets/toasts
import ./changes
import ./rules/board { Meeting, MeetingId }
import ./rules/calendar { Day }
import ./rules/clock { Instant }
import ./rules/new_time
import ./rules/office { Length, Office, OfficeId }
import ./rules/retime
import ./rules/series { Repeat, Series }
import ./rules/words
import ./saved
import ./shown
import ./typing

pub fn pick_hour(meeting: Meeting, day: Day, instant: Instant) {
  anchor = saved.board.anchor_of(meeting.series)
  changes.set_time(meeting.id, new_time.picked(meeting, day, anchor, instant), none)
}

pub fn anchor_in(meeting: Meeting, day: Day, office: Office) {
  anchor = saved.board.anchor_of(meeting.series)
  if meeting.series.undecided_move(anchor.clock) is some(open) {
    toasts.show(
      "A moved meeting needs a choice first. Make it, and then press the anchor again.",
      kind: :warning,
    )
    return typing.ask_about(meeting, open)
  }

  found = retime.reanchor(meeting.series, day, anchor.clock, office) catch other {
    (here, there) = (calendar.weekday_of(day), calendar.weekday_of(other.day))
    return toasts.show(
      "{meeting.name} still keeps {anchor.name} time. It's on {here.label} there but {there.label} in {office.name}, so the other months' dates would move. To change its anchor, make the series weekly first.",
      kind: :error,
      duration: 15s,
    )
  }

  anchored = found else return toasts.show(
    "A new anchor goes by the planned time, and {words.day_text(day)}'s is called off or needs a choice. Press the anchor in another week.",
    kind: :error,
    duration: 15s,
  )

  changes.set_series(meeting.id, anchored, none)
  toasts.show("{meeting.name} now keeps {office.name} time: {words.series_text(anchored)}.")
}

pub fn rename(id: MeetingId, name: Str) {
  if not name.is_blank() { changes.change_meeting(id, it => it.name = name.trim()) }
}

// Every other week is counted from the date that's showing.
pub fn set_repeat(meeting: Meeting, repeat: Repeat) {
  day = shown.row_day(meeting.series)
  changes.change_meeting(meeting.id, it => it.series.set_repeat(day, repeat))
}

pub fn set_length(id: MeetingId, length: Length) {
  changes.change_meeting(id, it => it.length = length)
}

pub fn set_attending(id: MeetingId, office: OfficeId, is_attending: Bool) {
  changes.change_meeting(id, it => it.set_attending(office, is_attending))
}

pub fn accept(id: MeetingId, plan: Series) {
  changes.change_meeting(id, it => it.series = plan)
  toasts.show("It now meets at the proposed times. Undo takes that back.", kind: :success)
}

pub fn end_rotation(id: MeetingId, kept: Day) {
  changes.change_meeting(id, it => it.series.end_rotation(kept))
}

pub fn set_called_off(id: MeetingId, day: Day, is_off: Bool) {
  changes.change_meeting(id, it => it.series.set_called_off(day, is_off))
}

pub fn put_back(id: MeetingId, days: List<Day>) {
  changes.change_meeting(id, it => it.series.put_back(days))
}

pub fn remove_meeting(meeting: Meeting) {
  toasts.show("Deleted {meeting.name}. Undo brings it back.")
  saved.change(it => it.remove_meeting(meeting.id))
}
