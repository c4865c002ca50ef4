// All about the meeting that's selected in the table.
import icons { Icon }
import widgets/tabs
import ../edits
import ../moving
import ../rules/board { Meeting }
import ../rules/series { Series }
import ../rules/words
import ../saved
import ../shown
import ./day_report { DayReport }
import ./meeting_settings { MeetingSettings }
import ./rotation_report { RotationReport }
import ./year_report { YearReport }
import ../rules/row

table Report | title: Str {
  year       | "Through the year"
  day        | "Around the clock"
  rotation   | "Fair rotation"
}

pub view Details(meeting: Meeting) {
  var report = Report.year

  live anchor = saved.board.anchor_of(meeting.series).name
  live rows = row.rows_in(saved.board, meeting, shown.year)

  // The year's picture shows what the new times do.
  fn accept(plan: Series) {
    edits.accept(meeting.id, plan)
    @report = :year
    Window.focus("details")
  }

  <section tabindex="-1" class="panel details" id="details" aria-label="Selected meeting">
    <div class="report">
      <header>
        <hgroup>
          <h2>{meeting.name}</h2>
          <p>"{words.series_text(meeting.series)}, {@anchor} time"</p>
        </hgroup>
        <button on.click={moving.open(meeting)}>
          <Icon name={icons.calendar_clock}/>"Move or call off dates"
        </button>
      </header>
      <tabs.Tabs
        id="reports"
        aria-label="Reports"
        items={Report.all}
        selected={@report}
        on.select={@report = value}
      >
        view label(tab) { {tab.title} }
      </tabs.Tabs>
      <tabs.Panel id="reports" class="contents">
        match @report {
          :year => <YearReport meeting={meeting} rows={@rows}/>
          :day => <DayReport meeting={meeting}/>
          :rotation => <RotationReport
            meeting={meeting}
            key={meeting.id}
            on.accept={accept(value)}
          />
        }
      </tabs.Panel>
    </div>
    <MeetingSettings meeting={meeting} key={meeting.id}/>
  </section>
}
