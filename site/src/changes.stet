// Saves a change to one meeting, and says what else it has done. Every such change comes through
// here, so none can skip the rule for call-offs or a warning.
import widgets/toasts
import ./rules/board { Meeting, MeetingId }
import ./rules/calendar { Day }
import ./rules/call_offs
import ./rules/new_time { Effect }
import ./rules/notices { Notice }
import ./rules/office { Length }
import ./rules/series { Series }
import ./saved
import ./shown

// `typed` is the date of a meeting that has just been given its time, which no call-off moves to.
pub fn change_meeting(id: MeetingId, make_change: pure fn(edit Meeting), typed: Day? = none) {
  before = copy (saved.board.meeting(id) else return).series
  saved.change(it => {
    current = it.meeting(id) else return
    var meeting: Meeting = copy current
    make_change(edit meeting)

    // It's the new length that decides whether a date is on a holiday.
    resized = Meeting { ..copy current, length: meeting.length }
    meeting.series = call_offs.follow(it, resized, meeting.series, typed)
    it.update_meeting(meeting)
  })

  after = (saved.board.meeting(id) else return).series
  announce(notices.side_effects(before, after))
}

// The table goes on showing the date that was changed, even if that is now in another week.
pub fn set_series(id: MeetingId, plan: Series, length: Length?) {
  change_meeting(id, it => it.set_series(plan, length), typed: plan.day)
  shown.reveal_day(plan, plan.day)
}

// A meeting that moves alone has its length in its move already.
pub fn set_time(id: MeetingId, effect: Effect, length: Length?) {
  match effect {
    :whole_series(retimed) => {
      set_series(id, retimed, length)
      announce(notices.hidden_by_move(retimed))
    }
    :one_meeting(moved) => change_meeting(id, it => it.series = moved)
    :already_there => {}
    :refused(reason) => toasts.show("Nothing was moved. {reason}", kind: :error, duration: 15s)
  }
}

pub fn announce(all: [Notice]) {
  for notice in all {
    match notice {
      :news(text) => toasts.show(text, duration: 15s)
      :warning(text) => toasts.show(text, kind: :warning, duration: 15s)
    }
  }
}
