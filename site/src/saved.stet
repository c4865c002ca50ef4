// The board, which is saved in the browser. Other files change it only through `change`.
import storage
import extra/undo { History }
import ./rules/board { Board }
import ./rules/board_file { read_board }
import ./rules/sample

var history = History<Board>.new(100)

// Undo starts over when another tab saves, or it would erase that tab's work.
live slot =
  storage.slot("board", sample.board(), from_text: read_board, on.outside_change: @history.clear())

pub live board = @slot.value
pub live is_unreadable = @slot.is_unreadable
pub live can_undo = @history.can_undo()
pub live can_redo = @history.can_redo()

pub fn change(make_change: pure fn(edit Board)) {
  before = @slot.change(it => {
    earlier = copy it
    make_change(edit it)
    earlier
  })

  if before != @board { @history.record(before) }
}

pub fn undo() {
  var restored = copy @board
  if @history.undo(edit restored) { @slot.set(restored) }
}

pub fn redo() {
  var restored = copy @board
  if @history.redo(edit restored) { @slot.set(restored) }
}
