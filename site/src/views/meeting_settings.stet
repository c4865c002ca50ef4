// A meeting's name, how often and how long it meets, and who comes.
import icons { Icon }
import ../edits
import ../files
import ../rules/board { Meeting }
import ../rules/office { Length }
import ../rules/series { Repeat }
import ../rules/words
import ../saved
import ../shown
import ./once_button { OnceButton }

const repeats: List<Repeat> = [
  :weekly, :fortnightly, :monthly(:first), :monthly(:second), :monthly(:third), :monthly(:fourth),
  :monthly(:last),
]

const usual_lengths: List<Length> = [15, 30, 45, 60, 90, 120, 180, 240]

pub view MeetingSettings(meeting: Meeting) {
  live lengths = Set.of((usual_lengths + [meeting.length]).sorted())
  live repeat = Int(repeats.find(meeting.series.repeat) else 0)

  <div class="settings">
    <label>
      "Name"
      <input maxlength="60" value={meeting.name} on.change={edits.rename(meeting.id, value)}/>
    </label>
    <label>
      "Repeats"
      <select value={@repeat} on.change={edits.set_repeat(meeting, repeats[value])}>
        for i, choice in repeats key i {
          <option value={i}>{words.repeat_text(choice, meeting.series.weekday())}</option>
        }
      </select>
    </label>
    <label>
      "Length"
      <select value={meeting.length} on.change={edits.set_length(meeting.id, value)}>
        for length in @lengths {
          <option value={length}>{words.length_text(length)}</option>
        }
      </select>
    </label>
    if meeting.series.has_own_lengths() {
      <small class="muted">"A moved meeting keeps the length that was typed for it."</small>
    }
    <fieldset>
      <legend>"Who attends"</legend>
      for office in saved.board.offices {
        <label>
          <input
            type="checkbox"
            aria-label="{office.name} attends"
            checked={meeting.includes(office.id)}
            on.change={edits.set_attending(meeting.id, office.id, checked)}
          />
          {office.name}
        </label>
      }
    </fieldset>
    <button class="ghost" on.click={files.save_calendar(meeting)}>
      <Icon name={icons.calendar_arrow_down}/>"Download {shown.year} as a calendar"
    </button>
    <OnceButton class="ghost danger" on.press={edits.remove_meeting(meeting)}>
      <Icon name={icons.trash_2}/>"Delete meeting"
    </OnceButton>
  </div>
}
