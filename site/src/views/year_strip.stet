// A picture of the year, with a line for each office that attends and a square for each meeting.
import ../rules/board { Meeting }
import ../rules/drift
import ../rules/office { Office }
import ../rules/row { Row }
import ../rules/words
import ../saved
import ../shown
import ./legend { Legend }
import ../rules/calendar
import ../rules/year_words

pub view YearStrip(meeting: Meeting, rows: List<Row>) {
  <div class="strip" style.--meetings={rows.size}>
    <span></span>
    <div class="line months" aria-hidden="true">
      for i, row in rows {
        month = calendar.date_of(row.day).month
        if i == 0 or calendar.date_of(rows[i - 1].day).month != month {
          <span style.grid-column-start={i + 1}>{words.short_month(month)}</span>
        }
      }
    </div>
    for office in saved.board.offices if meeting.includes(office.id) {
      <strong>{office.name}</strong>
      <OfficeLine meeting={meeting} rows={rows} office={office}/>
      if not meeting.series.is_rotation() { <ShortBands rows={rows} office={office}/> }
    }
  </div>
  <Legend has_moves={rows.any(it => it.is_moved)}/>
}

// The squares are left out of the tab order, since the week's slider does the same for the keys.
view OfficeLine(meeting: Meeting, rows: List<Row>, office: Office) {
  live current = shown.row_day(meeting.series)

  <div class="line" role="group" aria-label="The year in {office.name}">
    if meeting.series.is_rotation() {
      <span class="band" style.grid-column="1 / -1">
        {year_words.times_text(drift.visits(rows, office))}
      </span>
    } else {
      for band in drift.bands(rows, office) key band.from {
        <span class="band" style.grid-column="{band.from + 1} / {band.until + 1}">
          <span class="weekday">"{calendar.weekday_of(band.start.day()).short} "</span>
          <span>{words.time_text(band.start.minute())}</span>
        </span>
      }
    }
    for i, row in rows {
      text = describe(row, office) + if row.is_moved { ", moved" } else { "" }
      <button
        class="plain square"
        class.undecided={row.timing is :undecided}
        class.moved={row.is_moved}
        class.current={row.day == @current}
        style.grid-column-start={i + 1}
        tabindex="-1"
        data-verdict={row.cell(office.id)?.verdict}
        data-tip={text}
        aria-label="{office.name}, {text}"
        on.click={shown.go_to(row.day)}
      ></button>
    }
  </div>
}

view ShortBands(rows: List<Row>, office: Office) {
  live bands = year_words.short_bands(rows, office)

  if not @bands.is_empty() {
    <ul class="short-bands" aria-label="Short stretches in {office.name}">
      for (time, dates) in @bands key time { <li><b>{time}</b> " {dates}"</li> }
    </ul>
  }
}

fn describe(row: Row, office: Office) -> Text {
  status = row.status(office.id)
  start = (row.cell(office.id)
    else return "Week of {words.date_text(calendar.monday_of(row.day))}: {status}").start
  "{words.dated_text(start)}: {status}"
}
