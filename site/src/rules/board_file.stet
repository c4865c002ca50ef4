// Reads a board that this page saved, in the browser or in a file.
import json { Json }
import ./board { Board, Meeting }
import ./calendar { Day, SavedDay }
import ./choice { Pick }
import ./clock { Clock }
import ./series { Series }

// What every version has saved. A Board's own fields have defaults, so any object would pass for
// one.
data Outline { offices: json.RawJson, meetings: json.RawJson, next_id: Int }
Outline is Json

// The first version of the page kept each pick by its date alone, without its question.
data OldBoard { meetings: List<OldMeeting> = [] }
data OldMeeting { series: OldSeries }
data OldSeries { picks: Map<SavedDay, Pick> = Map() }

OldBoard is Json
OldMeeting is Json
OldSeries is Json

pub fn read_board(text: Str) -> Board? {
  var found = try checked_board(text)

  // A file or an older version may have the offices in another order.
  found.sort_offices()

  for i, earlier in (try json.try_decode<OldBoard>(text)).meetings {
    var meeting: Meeting = copy found.meetings[i]
    convert_picks(edit meeting.series, earlier.series, found.anchor_of(meeting.series).clock)
    drop_stray_dates(edit meeting.series)
    found.update_meeting(meeting)
  }

  found
}

// Decoding a Board checks the ranges of its values, and that every meeting has its anchor.
fn checked_board(text: Str) -> Board? {
  if json.try_decode<Outline>(text) is none { return none }
  found = try json.try_decode<Board>(text)
  if found.has_sound_ids() { found } else { none }
}

// An old pick is taken to answer what the saved clock asks, so the table opens as it was left.
fn convert_picks(edit series: Series, earlier: OldSeries, anchor: Clock) {
  for day, pick in earlier.picks { series.choose(series.reading_on(day), anchor, pick) }
}

// No week can show these, and reckoning with them could overflow.
fn drop_stray_dates(edit series: Series) {
  for day in series.called_off.filter(it => SavedDay.of(it) is none) {
    series.set_called_off(day, false)
  }

  series.put_back(stray_moves(series))
}

// Only a file that was edited by hand has a move that's off the calendar, or replaces no meeting.
fn stray_moves(series: Series) -> List<Day> {
  series.moves
    .filter(
      (day, move) => SavedDay.of(day) is none
        or SavedDay.of(move.to.reading.day()) is none
        or not series.meets_on(day)
    )
    .keys()
}
