// The grid of meetings against offices, for the week that's showing.
import browser
import fields
import icons { Icon }
import extra/data_table { Column }
import ../offices
import ../rules/board { Meeting }
import ../rules/clock { Reading }
import ../rules/move_words
import ../rules/office { Office }
import ../rules/row
import ../rules/words
import ../saved
import ../shown
import ../typing
import ./outlook_cell { OutlookCell }
import ./time_cell { TimeCell }
import ./time_field { TimeField }

data Line { id: Int, name: Text }
Line is fields.Fields

pub view MeetingTable() {
  live lines = saved.board.meetings.map(it => Line { id: Int(it.id), name: it.name })
  live columns = columns_for(saved.board.offices, shown.year)
  live table = data_table.table(@lines, line => "{line.id}", @columns, is_paged: false)

  <data_table.Table
    id="meetings"
    table={@table}
    label="Meetings"
    empty="No meetings yet. Type a day and a time under the city whose clock the meeting should keep."
    cards={false}
    class="meetings pin-first"
  >
    view header(index, column) {
      if saved.board.offices.get(index - 1) is some(office) {
        <OfficeHeader office={office}/>
      } else {
        <th scope="col" class="corner" class.year={index > 0}>{column.label}</th>
        if index > 0 { <MoreColumns/> }
      }
    }
    view body() {
      for meeting in saved.board.meetings { <MeetingRow meeting={meeting}/> }
      // The key empties the name once its meeting has been added.
      <NewMeetingRow key={typing.added_count}/>
    }
  </data_table.Table>
  <ul class="key">
    <li><Icon name={icons.anchor}/>"The city whose clock a series keeps"</li>
    <li class="wide-only"><i class="dashes"></i>"The date changes between these columns"</li>
    <li><i class="diamond"></i>"Some office changes its clocks"</li>
    <li><Icon name={icons.sun}/>"Summer time"</li>
  </ul>
}

fn columns_for(all: [Office], year: Int) -> List<Column> {
  var columns: List<Column> = [data_table.column("name", "Meeting", sortable: false)]
  for office in all {
    columns.push(data_table.column("office-{Int(office.id)}", office.name, has_data: false))
  }

  columns + [data_table.column("year", "All of {year}", has_data: false)]
}

// It's for the pointer, since Tab and a screen reader already go through every column.
view MoreColumns() {
  fn scroll_on() {
    box = document.get_element_by_id("meetings") else return
    box.scroll_left += F64(box.client_width) / 2.0
  }

  <td class="more" aria-hidden="true">
    <button class="small primary" tabindex="-1" aria-label="More columns" on.click={scroll_on()}>
      "More"<Icon name={icons.chevron_right}/>
    </button>
  </td>
}

view OfficeHeader(office: Office) {
  // A clock that changes during the week is shown as it is in the middle.
  live midweek = clock.Instant { minutes: Reading(shown.monday + 3, 0).minutes }

  <th scope="col" class="office">
    <button class="plain name" aria-label="Edit {office.name}" on.click={offices.open_form(office)}>
      <strong>{office.name}</strong>
      <Icon name={icons.pencil}/>
    </button>
    <small>
      {words.offset_text(office.clock.offset_at(@midweek))}
      if office.clock.is_summer(@midweek) {
        <Icon name={icons.sun}/> <span class="sr-only">" summer time"</span>
      }
    </small>
  </th>
}

view MeetingRow(meeting: Meeting) {
  live current = row.row_on(saved.board, meeting, shown.row_day(meeting.series))
  live is_selected = shown.meeting?.id == meeting.id

  // The focus alone selects nothing, since Tab passes the rows below on its way to the details.
  <tr
    id="row-{Int(meeting.id)}"
    class="meeting"
    class.selected={@is_selected}
    on.click={shown.select(meeting.id)}
    on.input={shown.select(meeting.id)}
  >
    <th scope="row">
      <button class="plain name" aria-pressed={@is_selected}>{meeting.name}</button>
      <small>
        {words.repeat_text(
          meeting.series.repeat,
          meeting.series.weekday(),
        )} if meeting.series.is_rotation() { ", in {meeting.series.turns.size} turns" }
      </small>
      if @current.is_moved {
        anchor = saved.board.anchor_of(meeting.series)
        <span class="badge moved">
          {move_words.moved_mark(meeting.series, anchor, @current.day)}
        </span>
      }
    </th>
    for i, office in saved.board.offices {
      <TimeCell meeting={meeting} current={@current} office={office} column={i}/>
    }
    <OutlookCell meeting={meeting}/>
  </tr>
}

view NewMeetingRow() {
  var name = ""

  <tr class="new-meeting">
    <th scope="row">
      <input
        aria-label="Name of a new meeting"
        placeholder="New meeting"
        maxlength="60"
        value={edit @name}
      />
    </th>
    for office in saved.board.offices {
      <td>
        <span class="city">{office.name}</span>
        <TimeField
          aria-label="New meeting in {office.name}"
          text=""
          placeholder="e.g. Tue 9:30"
          on.enter={typing.type_new_meeting(@name, office, value)}
        />
      </td>
    }
    <td></td>
  </tr>
}
