// Takes a typed time through any choices that it needs, and then to whatever it was typed for.
import widgets/toasts
import ./changes
import ./moving
import ./rules/board { Meeting, MeetingId }
import ./rules/calendar { Day }
import ./rules/choice { Pick }
import ./rules/clock { Instant, Reading }
import ./rules/entry { Context }
import ./rules/new_time
import ./rules/notices
import ./rules/office { Length, Office }
import ./rules/ranges { TypedLength }
import ./rules/retime
import ./rules/words
import ./saved
import ./shown

// What to do with a time, once it's clear which instant is meant.
pub type Purpose =
  | new_time(MeetingId, Day)
  | new_meeting(name: Text)
  | open_choice(MeetingId, Day)
  | move_draft

// `reading` is the start, and the picks are the choices that have been made so far. `calendar` is
// the meeting whose download is held up by the question.
pub data Request {
  purpose: Purpose,
  office: Office,
  reading: Reading,
  end: Reading? = none,
  typed: Text = "",
  pick: Pick? = none,
  end_pick: Pick? = none,
  calendar: Meeting? = none,
}

fn Request.start(self) -> Instant? { choice.settle(@office.clock.resolve(@reading), @pick) }

// The end is only asked about once the start is settled.
pub fn Request.is_about_end(self) -> Bool { @start() is not none }

pub fn Request.asked(self) -> Reading {
  if @is_about_end() and @end is some(end) { end } else { @reading }
}

// Why its range lasts that long, if a clock change makes that differ from the times that were
// typed.
fn Request.clock_note(self, minutes: Int) -> Text? {
  end = try @end
  jump = try ranges.change_behind(@office.clock, @reading, end, minutes)
  gap = words.length_text(end.minutes - @reading.minutes)
  "{words.jump_text(@office.name, jump)}, so “{@typed.trim()}” is {words.length_text(minutes)} and not {gap}."
}

// A request that's waiting for a choice, since its office's clock skips or repeats its start or
// end.
pub var question: Request? = none

// How many meetings this tab has added.
pub var added_count = 0

pub fn type_time(meeting: Meeting, day: Day, office: Office, text: Str) {
  anchor = saved.board.anchor_of(meeting.series).clock
  context = retime.context(meeting.series, day, anchor, office.clock, shown.year)
  submit_text(:new_time(meeting.id, day), office, text, context)
}

// A new meeting is anchored where its time is typed. Without a day, it takes that office's first
// working day of the week.
pub fn type_new_meeting(name: Str, office: Office, text: Str) {
  days = List.filled_by(7, offset => shown.monday + offset)
  day = days.first_where(it => office.works_on(it)) else shown.monday
  context = Context { day, minute: none, week_start: shown.monday, year: shown.year }
  submit_text(:new_meeting(name), office, text, context)
}

// A blank leaves the move that's being drawn up as it was.
pub fn type_move(office: Office, text: Str) {
  if text.is_blank() { return }
  context = moving.begin_entry(office) else return
  submit_text(:move_draft, office, text, context)
}

// Asks which instant a date has, when the anchor's clock skips or repeats its time.
pub fn ask_about(meeting: Meeting, day: Day, is_for_calendar: Bool = false) {
  office = saved.board.anchor_of(meeting.series)
  reading = meeting.series.target_on(day).reading
  calendar = if is_for_calendar { some(meeting) } else { none }
  submit(Request { purpose: :open_choice(meeting.id, day), office, reading, calendar })
}

pub fn answer(pick: Pick) {
  var request = @question.take() else return
  if request.is_about_end() { request.end_pick = pick } else { request.pick = pick }
  submit(request)
}

pub fn drop_question() { @question = none }

fn submit_text(purpose: Purpose, office: Office, typed: Str, context: Context) {
  if typed.is_blank() { return }
  found = entry.read_entry(typed, context) catch mistake {
    return complain(purpose, typed, mistake.explain())
  }

  submit(Request { purpose, office, reading: found.start, end: found.end, typed })
}

fn complain(purpose: Purpose, typed: Str, reason: Str) {
  message = "“{typed.trim()}” wasn't used. {reason}"
  if purpose is :move_draft {
    moving.set_mistake(message)
  } else {
    toasts.show(message, kind: :error, duration: 8s)
  }
}

fn submit(request: Request) {
  start = request.start() else return ask(request)
  end = request.end else return carry_out(request, none)
  length = ranges.length_until(request.office.clock, start, end, request.end_pick) catch refusal {
    var reason = refusal.explain()
    if refusal is :too_long(_, _, minutes) and request.clock_note(minutes) is some(note) {
      reason.add(" {note}")
    }

    return complain(request.purpose, request.typed, reason)
  }

  if length is none { ask(request) } else { carry_out(request, length) }
}

fn ask(request: Request) { @question = request }

fn carry_out(request: Request, length: Length?) {
  // A range is only used with the length that reaches its end, and a time alone has no length.
  proved require match (request.end, length) {
    (some(end), some(minutes)) => request.start() is some(start)
      and choice.settle(request.office.clock.resolve(end), request.end_pick) == start.plus(minutes)
    else => request.end is none and length is none
  }

  typed_length =
    length.map(minutes => TypedLength { minutes, clock_note: request.clock_note(minutes) })
  match request.purpose {
    :new_time(id, day) => set_time(id, day, request, typed_length)
    :new_meeting(name) => add_meeting(name, request, typed_length)
    :open_choice(id, day) => save_choice(id, day, request)
    :move_draft =>
      moving.set_time(request.office.clock, request.reading, request.pick, typed_length)
  }
}

fn set_time(id: MeetingId, day: Day, request: Request, length: TypedLength?) {
  meeting = saved.board.meeting(id) else return
  plan = meeting.series
  anchor = saved.board.anchor_of(plan)
  (typed_on, minutes) = (request.office.clock, length?.minutes)
  effect = new_time.typed(meeting, day, anchor, typed_on, request.reading, request.pick, minutes)
    else return

  if effect is :whole_series(retimed)
      and plan.is_rotation()
      and retimed.weekday() != plan.weekday() {
    toasts.show(
      "A rotation keeps to one weekday, so every turn is now on {retimed.weekday().label} in the anchor city."
    )
  }

  changes.set_time(id, effect, minutes)
  changes.announce(notices.altered_length(length, effect))
}

fn add_meeting(name: Str, request: Request, length: TypedLength?) {
  plan = retime.start(request.office, request.reading, request.pick) else return
  minutes = length?.minutes else board.default_length
  saved.change(it => it.add_meeting(it.free_name(name), plan, length: minutes))
  @added_count += 1
  if saved.board.meetings.last() is some(added) { shown.select(added.id) }
  shown.reveal_day(plan, plan.day)
  changes.announce(notices.altered_length(length, :whole_series(plan)))
}

fn save_choice(id: MeetingId, day: Day, request: Request) {
  pick = request.pick else return
  changes.change_meeting(id, it => if it.series.moves.has(day) {
    it.series.choose_for_move(day, request.reading, request.office.clock, pick)
  } else {
    it.series.choose(request.reading, request.office.clock, pick)
  })
}
