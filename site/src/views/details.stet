// All about the meeting that's selected in the table.
import ../rules/board { Meeting }
import ../rules/words
import ../saved
import ./meeting_settings { MeetingSettings }

pub view Details(meeting: Meeting) {
  live anchor = saved.board.anchor_of(meeting.series).name

  <section class="panel details" id="details" aria-label="Selected meeting">
    <div class="report">
      <hgroup>
        <h2>{meeting.name}</h2>
        <p>"{words.series_text(meeting.series)}, {@anchor} time"</p>
      </hgroup>
    </div>
    <MeetingSettings meeting={meeting} key={meeting.id}/>
  </section>
}
