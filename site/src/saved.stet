// The board, which is saved in the browser. Other files change it only through `change`.
import json
import storage
import ./rules/board { Board }
import ./rules/sample

live slot = storage.slot("board", sample.board(), from_text: read_board)

pub live board = @slot.value

pub fn read_board(text: Str) -> Board? {
  found = try json.try_decode<Board>(text)
  if found.has_sound_ids() { found } else { none }
}

pub fn change(make_change: pure fn(edit Board)) { @slot.change(make_change) }
