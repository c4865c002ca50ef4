// What checking every recurrence of a meeting has found, and what can be done about each thing.
import ../edits
import ../moving
import ../rules/board { Meeting }
import ../rules/calendar { Day }
import ../rules/findings { Finding }
import ../rules/move_words
import ../rules/moves
import ../rules/office { Verdict }
import ../rules/row { Row }
import ../rules/words
import ../saved
import ../shown
import ../typing
import ./once_button { OnceButton }
import ./year_strip { YearStrip }

pub view YearReport(meeting: Meeting, rows: List<Row>) {
  live found = findings.findings(saved.board, meeting, rows)

  <YearStrip meeting={meeting} rows={rows}/>
  <ul class="findings" tabindex="-1">
    for row in rows { <ClockChoice meeting={meeting} row={row}/> }
    for i, finding in @found key i { <FindingItem meeting={meeting} finding={finding}/> }
    for run in moves.runs_in(meeting.series, shown.year) key run[0] {
      <RunItem meeting={meeting} days={run}/>
    }
    for row in rows if row.timing is :called_off {
      date = words.day_text(row.day)
      <Item
        verdict={none}
        title="Called off"
        detail="There's no meeting on {date} in {saved.board.anchor_of(meeting.series).name}."
      >
        <OnceButton
          class="small"
          aria-label="Hold it on {date}"
          on.press={edits.set_called_off(meeting.id, row.day, false)}
        >
          "Hold it"
        </OnceButton>
      </Item>
    }
    if findings.is_all_clear(rows) {
      <Item
        verdict={:in_hours}
        title="All clear"
        detail="Every meeting in {shown.year} is within the working hours of all who attend."
      />
    }
  </ul>
}

// Draws nothing unless the anchor's clock skips or repeats that date's time.
view ClockChoice(meeting: Meeting, row: Row) {
  live anchor = saved.board.anchor_of(meeting.series)

  choice = findings.clock_choice(meeting.series, @anchor, row) else return
  date = words.day_text(meeting.series.target_on(row.day).reading.day())

  <Item verdict={none} title={choice.0} detail={choice.1}>
    if row.timing is :undecided {
      <button
        class="small primary"
        aria-label="Choose for {date}"
        on.click={typing.ask_about(meeting, row.day)}
      >
        "Choose"
      </button>
    } else {
      <button
        class="small"
        aria-label="Change the choice for {date}"
        on.click={typing.ask_about(meeting, row.day)}
      >
        "Change"
      </button>
    }
  </Item>
}

view FindingItem(meeting: Meeting, finding: Finding) {
  <Item verdict={finding.verdict} title={finding.title} detail={finding.detail}>
    if finding.verdict != :weekend {
      label = if finding.days.size == 1 { "Move it" } else { "Move them" }
      <button
        class="small"
        aria-label="{label} for {finding.title}"
        on.click={moving.open_for(meeting, finding)}
      >
        {label}
      </button>
    }
    if finding.verdict == :holiday {
      <OnceButton
        class="small"
        aria-label="Call it off for {finding.title}"
        on.press={edits.set_called_off(meeting.id, finding.days[0], true)}
      >
        "Call it off"
      </OnceButton>
    }
    <ShowWeek meeting={meeting} day={finding.days[0]} title={finding.title}/>
  </Item>
}

view RunItem(meeting: Meeting, days: List<Day>) {
  live anchor = saved.board.anchor_of(meeting.series)
  live dates = words.dates_text(meeting.series, days)

  <Item verdict={none} title="Moved" detail={move_words.run_text(meeting.series, @anchor, days)}>
    <OnceButton
      class="small"
      aria-label="Put back {@dates}"
      on.press={edits.put_back(meeting.id, days)}
    >
      "Put back"
    </OnceButton>
    <ShowWeek meeting={meeting} day={days[0]} title="Moved from {@dates}"/>
  </Item>
}

view ShowWeek(meeting: Meeting, day: Day, title: Text) {
  <button
    class="small ghost"
    aria-label="Show the week: {title}"
    on.click={
      shown.go_to(day)
      Window.scroll_into_view("row-{Int(meeting.id)}")
    }
  >
    "Show the week"
  </button>
}

view Item(verdict: Verdict?, title: Text, detail: Text, children: view()) {
  <li data-verdict={verdict}>
    <p><strong>{title}</strong> " " <span>{detail}</span></p>
    children()
  </li>
}
