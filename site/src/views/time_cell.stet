// One office's day and time for one meeting.
import icons { Icon }
import ../edits
import ../rules/board { Meeting }
import ../rules/office { Office }
import ../rules/row { Row }
import ../typing
import ./local_time { LocalTime }

pub view TimeCell(meeting: Meeting, current: Row, office: Office, column: Int) {
  live cell = current.cells.get(column)
  live is_anchor = meeting.series.anchor == office.id

  live crosses_date_line = current.cells.get(column - 1) is some(before)
    and @cell is some(here)
    and before.start.day() != here.start.day()

  <td class="time" class.date-line={@crosses_date_line} data-verdict={@cell?.verdict}>
    <span class="city">{office.name}</span>
    <LocalTime
      label="{meeting.name} in {office.name}"
      plan={meeting.series}
      current={current}
      office={office}
      cell={@cell}
      can_choose={@is_anchor and current.timing is :undecided}
      on.enter={typing.type_time(meeting, current.day, office, value)}
      on.choose={typing.ask_about(meeting, current.day)}
    >
      if @is_anchor {
        <span
          class="anchor"
          role="img"
          aria-label="Anchor"
          data-tip="This series keeps {office.name} time"
        >
          <Icon name={icons.anchor}/>
        </span>
      } else if @cell is not none and not meeting.series.is_rotation() {
        <button
          class="plain anchor"
          aria-label="Anchor {meeting.name} in {office.name}"
          data-tip="Keep {office.name} time instead"
          on.click={edits.anchor_in(meeting, current.day, office)}
        >
          <Icon name={icons.anchor}/>
        </button>
      }
    </LocalTime>
  </td>
}
