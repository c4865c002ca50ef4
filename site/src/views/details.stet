// All about the meeting that's selected in the table.
import ../rules/board { Meeting }
import ../rules/words
import ../saved
import ../shown
import ./meeting_settings { MeetingSettings }
import ./year_report { YearReport }
import ../rules/row

pub view Details(meeting: Meeting) {
  live anchor = saved.board.anchor_of(meeting.series).name
  live rows = row.rows_in(saved.board, meeting, shown.year)

  <section class="panel details" id="details" aria-label="Selected meeting">
    <div class="report">
      <hgroup>
        <h2>{meeting.name}</h2>
        <p>"{words.series_text(meeting.series)}, {@anchor} time"</p>
      </hgroup>
      <YearReport meeting={meeting} rows={@rows}/>
    </div>
    <MeetingSettings meeting={meeting} key={meeting.id}/>
  </section>
}
