// Reads a board that this page saved, in the browser or in a file.
import json { Json }
import ./board { Board, Meeting }
import ./calendar { Day, SavedDay }
import ./choice { Pick }
import ./series { Series }

// What every version has saved. A Board's own fields have defaults, so any object would pass for
// one.
data Outline { offices: json.RawJson, meetings: json.RawJson, next_id: Int }
Outline is Json

// The first version of the page kept each pick by its date alone, without its question.
data OldBoard { meetings: List<OldMeeting> = [] }
data OldMeeting { series: OldSeries }
data OldSeries { picks: Map<SavedDay, Pick> = Map() }

OldBoard is Json
OldMeeting is Json
OldSeries is Json

// An old pick is taken to answer what the saved clock asks, so the table opens as it was left.
pub fn read_board(text: Str) -> Board? {
  if json.try_decode<Outline>(text) is none { return none }
  var found = try json.try_decode<Board>(text)
  if not found.has_sound_ids() { return none }

  // A file or an older version may have the offices in another order.
  found.sort_offices()

  for i, earlier in (try json.try_decode<OldBoard>(text)).meetings {
    var meeting: Meeting = copy found.meetings[i]
    clock = copy found.anchor_of(meeting.series).clock
    for day, pick in earlier.series.picks {
      meeting.series.choose(meeting.series.reading_on(day), clock, pick)
    }

    // No week can show these, and reckoning with them could overflow.
    for day in found.meetings[i].series.called_off {
      if SavedDay.of(day) is none { meeting.series.set_called_off(day, false) }
    }

    meeting.series.put_back(stray_moves(meeting.series))
    found.update_meeting(meeting)
  }

  found
}

// Only a file that was edited by hand has a move that's off the calendar, or replaces no meeting.
fn stray_moves(series: Series) -> List<Day> {
  series.moves
    .filter(
      (day, move) => SavedDay.of(day) is none
        or SavedDay.of(move.to.reading.day()) is none
        or not series.meets_on(day)
    )
    .keys()
}
