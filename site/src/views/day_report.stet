// Every hour of the day that a meeting is on, and how each would suit each office.
import ../edits
import ../rules/board { Meeting }
import ../rules/clock { Instant }
import ../rules/fairness
import ../rules/office { Length, Office }
import ../rules/words
import ../saved
import ../shown
import ./legend { Legend }
import ../rules/calendar

pub view DayReport(meeting: Meeting) {
  live anchor = saved.board.anchor_of(meeting.series)
  live day = shown.row_day(meeting.series)
  live length = meeting.length_on(@day)
  live attendees = fairness.attendees(saved.board, meeting)

  if meeting.series.timing_on(@day, @anchor.clock) is :at(current) {
    // A choice for a skipped time can put the meeting on the other side of midnight.
    date = words.day_text(@anchor.clock.read(current).day())
    <p>
      "Each column is one instant of {date} in {@anchor.name}. Click one to move the meeting there."
    </p>
    <div class="hours">
      <div class="names">
        for office in @attendees { <strong>{office.name}</strong> }
        <small>"In hours"</small>
      </div>
      for start in @anchor.clock.hours_round(current) key start.minutes {
        suited = @attendees.count(office => office.judge(start, @length) == :in_hours)
        <button
          class="plain hour"
          aria-label="Move to {words.reading_text(@anchor.clock.read(start))} in {@anchor.name}, which suits {suited}"
          aria-pressed={start == current}
          on.click={edits.pick_hour(meeting, @day, start)}
        >
          for office in @attendees {
            <Hour office={office} start={start} length={@length}/>
          }
          <small class.best={suited == @attendees.size}>"{suited}"</small>
        </button>
      }
    </div>
    <Legend/>
  } else {
    <p>
      "The meeting on {words.day_text(@day)} is called off, or is waiting for a choice. Go to another week to see its day."
    </p>
  }
}

// The first hour of an office's day has the weekday in place of the time.
view Hour(office: Office, start: Instant, length: Length) {
  live reading = office.clock.read(start)
  live verdict = office.judge(start, length)
  live minute = @reading.minute()

  <span
    class.midnight={@minute < 60}
    data-verdict={@verdict}
    data-tip="{office.name}, {words.reading_text(@reading)}: {@verdict.label}"
  >
    if @minute < 60 { {calendar.weekday_of(@reading.day()).short} } else { "{@minute / 60}" }
    if @minute % 60 > 0 { <sub>":{(@minute % 60).zero_pad(2)}"</sub> }
  </span>
}
