// Asks which instant is meant by a time that a clock skips or repeats.
import widgets/dialog
import ../files
import ../rules/choice { Pick }
import ../rules/clock { Instant }
import ../rules/words
import ../saved
import ../typing { Request }

pub view ChoiceDialog(request: Request) {
  live resolution = request.office.clock.resolve(request.asked())
  live time = words.time_text(request.asked().minute())
  live place = "in {request.office.name} on {words.full_day_text(request.asked().day())}"
  live shift = words.length_text(request.office.clock.shift())

  // Only another tab can change the board while this is open, and the question may no longer apply.
  task withdraw {
    asked_of = copy saved.board
    await until saved.board != asked_of
    typing.drop_question()
  }

  fn time_at(instant: Instant) -> Text {
    words.time_text(request.office.clock.read(instant).minute())
  }

  <dialog.Dialog aria-label="Choose a time" class="choice" on.close={typing.drop_question()}>
    match @resolution {
      :skipped(earlier, later) => {
        <h2>"There is no {@time} {@place}"</h2>
        <p>
          "The clocks go forward by {@shift}, and jump over it. "
          if request.is_about_end() {
            "When should the meeting end instead?"
          } else {
            "Which time should it be instead?"
          }
        </p>
        <div class="options">
          <Option
            request={request}
            pick={:earlier}
            instant={earlier}
            label="{time_at(earlier)}, before the change"
          />
          <Option
            request={request}
            pick={:later}
            instant={later}
            label="{time_at(later)}, after the change"
          />
        </div>
      }
      :repeated(earlier, later) => {
        <h2>"{@time} happens twice {@place}"</h2>
        <p>
          "The clocks go back by {@shift}, and pass it again. "
          if request.is_about_end() {
            "At which one does the meeting end?"
          } else {
            "Which one do you mean?"
          }
        </p>
        <div class="options">
          <Option request={request} pick={:earlier} instant={earlier} label="The first {@time}"/>
          <Option request={request} pick={:later} instant={later} label="The second {@time}"/>
        </div>
      }
      :once(_) => {}
    }
    // The focus starts here, so that an Enter that's held down or pressed twice chooses nothing.
    <footer>
      <button autofocus on.click={typing.drop_question()}>"Cancel"</button>
      if request.calendar is some(meeting) {
        <button
          on.click={
            files.download_calendar(meeting)
            typing.drop_question()
          }
        >
          "Download without undecided dates"
        </button>
      }
    </footer>
  </dialog.Dialog>
}

view Option(request: Request, pick: Pick, instant: Instant, label: Text) {
  <div class="option">
    <button class="primary" on.click={typing.answer(pick)}>{label}</button>
    <ul>
      for office in saved.board.offices if office.id != request.office.id {
        <li><span>{office.name}</span> " " {words.reading_text(office.clock.read(instant))}</li>
      }
    </ul>
  </div>
}
