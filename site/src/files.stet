// Takes the board out of the browser as files, and brings another in its place.
import json
import widgets/toasts
import ./rules/board { Board, Meeting }
import ./rules/board_file
import ./rules/invitation
import ./rules/row
import ./saved
import ./shown
import ./edits

pub fn save_board() {
  Files.download(
    Files.from_bytes("meeting-table.json", "application/json", json.encode(saved.board))
  )
}

pub action open_board(file: File) {
  queue if running

  text = await Files.read_text(file) else ""
  if board_file.read_board(text) is some(opened) {
    replace_board(opened, "Opened {Files.name(file)}.")
  } else {
    toasts.show("{Files.name(file)} isn't a table that this page saved.", kind: :error)
  }
}

pub fn replace_board(other: Board, news: Str) {
  saved.change(it => it = other)
  toasts.show("{news} Undo brings back the table that you had.")
}

// A calendar with a date missing would look complete, so any open choice is asked about first.
pub fn save_calendar(meeting: Meeting) {
  rows = row.rows_in(saved.board, meeting, shown.year)
  if rows.first_where(it => it.timing is :undecided) is some(open) {
    toasts.show("One date needs a choice first. Make it, and then download again.", kind: :warning)
    return edits.ask_about(meeting, open.day)
  }

  text = invitation.calendar_file(meeting, rows, Clock.now())
  Files.download(Files.from_bytes("{meeting.name} {shown.year}.ics", "text/calendar", text.bytes))
}
