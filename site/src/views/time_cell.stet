// One office's day and time for one meeting.
import icons { Icon }
import ../edits
import ../rules/board { Meeting }
import ../rules/office { Office }
import ../rules/row { Row }
import ../rules/words
import ../typing
import ./time_field { TimeField }

pub view TimeCell(meeting: Meeting, current: Row, office: Office, column: Int) {
  live cell = current.cells.get(column)
  live is_anchor = meeting.series.anchor == office.id
  live start = current.start_in(office.id, meeting.series)

  live crosses_date_line = current.cells.get(column - 1) is some(before)
    and @cell is some(here)
    and before.start.day() != here.start.day()

  <td class="time" class.date-line={@crosses_date_line} data-verdict={@cell?.verdict}>
    <span class="city">{office.name}</span>
    <div class="entry">
      <TimeField
        aria-label="{meeting.name} in {office.name}"
        text={@start.map(words.reading_text) else ""}
        placeholder="–"
        on.enter={typing.type_time(meeting, current.day, office, value)}
      />
      if @is_anchor {
        <span
          class="anchor"
          role="img"
          aria-label="Anchor"
          data-tip="This series keeps {office.name} time"
        >
          <Icon name={icons.anchor}/>
        </span>
      } else if @cell is not none and not meeting.series.is_rotation() {
        <button
          class="plain anchor"
          aria-label="Anchor {meeting.name} in {office.name}"
          data-tip="Keep {office.name} time instead"
          on.click={edits.anchor_in(meeting, current.day, office)}
        >
          <Icon name={icons.anchor}/>
        </button>
      }
    </div>
    <div class="until">
      if @cell is some(held) { {words.until_text(held.start, held.end)} }
    </div>
    <small>
      if @start is some(reading) { <span>"{words.date_text(reading.day())} "</span> }
      if @is_anchor and current.timing is :undecided {
        <button class="link" on.click={typing.ask_about(meeting, current.day)}>
          "Choose a time"
        </button>
      } else {
        <span class="verdict">{current.status(office.id)}</span>
      }
    </small>
  </td>
}
