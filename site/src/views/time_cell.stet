// One office's day and time for one meeting.
import icons { Icon }
import ../rules/board { Meeting }
import ../rules/office { Office }
import ../rules/row { Row }
import ../rules/words

pub view TimeCell(meeting: Meeting, current: Row, office: Office, column: Int) {
  live cell = current.cells.get(column)
  live is_anchor = meeting.series.anchor == office.id

  // The anchor shows its planned time even when there's no instant for the others to show.
  live start = match @cell {
    some(found) => some(found.start)
    none => if @is_anchor { meeting.series.reading_on(current.day) } else { none }
  }

  live crosses_date_line = current.cells.get(column - 1) is some(before)
    and @cell is some(here)
    and before.start.day() != here.start.day()

  <td class="time" class.date-line={@crosses_date_line} data-verdict={@cell?.verdict}>
    <div class="entry">
      <span>
        if @start is some(reading) { {words.reading_text(reading)} }
      </span>
      if @is_anchor { <Icon name={icons.anchor}/> }
    </div>
    <small>
      if @start is some(reading) { <span>{words.date_text(reading.day())}</span> }
      " "
      <span class="verdict">{note(current, office)}</span>
    </small>
  </td>
}

fn note(current: Row, office: Office) -> Text {
  if current.timing is :undecided { return "Needs a choice" }
  cell = current.cell(office.id) else return "Called off"
  (cell.verdict else return "Not attending").label
}
