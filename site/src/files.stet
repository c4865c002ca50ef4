// Takes the board out of the browser as files, and brings another in its place.
import json
import widgets/toasts
import ./rules/board { Board, Meeting }
import ./rules/board_file
import ./rules/invitation
import ./rules/row
import ./rules/sample
import ./saved
import ./shown
import ./typing

// The title of the question that's open, while another table waits to take this one's place.
pub var question: Text? = none

var reply: Bool? = none

pub fn save_board() {
  Files.download(
    Files.from_bytes("meeting-table.json", "application/json", json.encode(saved.board))
  )
}

pub action open_board(file: File) {
  queue if running

  text = await Files.read_text(file) else ""
  if board_file.read_board(text) is some(opened) {
    offer_board(opened, "Open {Files.name(file)}?", "Opened {Files.name(file)}.")
  } else {
    toasts.show("{Files.name(file)} isn't a table that this page saved.", kind: :error)
  }
}

pub action offer_board(other: Board, title: Str, news: Str) {
  queue if running

  if sample.is_empty_or_example(saved.board) or await ask(title) { replace_board(other, news) }
}

fn ask(title: Str) -> Bool {
  @question = title
  await until @reply is not none
  @question = none
  @reply.take() == true
}

pub fn answer(is_yes: Bool) {
  if @question is not none { @reply = is_yes }
}

fn replace_board(other: Board, news: Str) {
  saved.change(it => it = other)
  toasts.show("{news} Undo brings back the table that you had.")
}

// A calendar with a date missing would look complete, so any open choice is asked about first.
pub fn save_calendar(meeting: Meeting) {
  rows = row.rows_in(saved.board, meeting, shown.year)
  if rows.first_where(it => it.timing is :undecided) is some(open) {
    toasts.show("One date needs a choice first. Make it, and then download again.", kind: :warning)
    return typing.ask_about(meeting, open.day, is_for_calendar: true)
  }

  download_calendar(meeting)
}

// Dates that need a choice are left out.
pub fn download_calendar(meeting: Meeting) {
  rows = row.rows_in(saved.board, meeting, shown.year)
  text = invitation.calendar_file(meeting, rows, Clock.now())
  Files.download(Files.from_bytes("{meeting.name} {shown.year}.ics", "text/calendar", text.bytes))
}
