import ./cities { City }
import ./helpers { board_with }

test "offices are in the order that a new day reaches them" {
  var board = board_with([:honolulu, :apia, :london], "2027-01-11 09:00")
  expect board.offices.map(it => it.name) == ["Apia", "London", "Honolulu"]
  board.update_office(City.pago_pago.office(board.offices[0].id))
  expect board.offices.map(it => it.name) == ["London", "Honolulu", "Pago Pago"]
}

test "an office can be removed only once no meeting is anchored there" {
  var board = board_with([:apia, :london], "2027-01-11 09:00")
  board.remove_office(OfficeId(1))
  board.remove_office(OfficeId(2))
  expect board.offices.map(it => it.name) == ["Apia"]
  board.remove_meeting(board.meetings[0].id)
  board.remove_office(OfficeId(1))
  expect board.offices.is_empty()
}

test "a saved board reads back, unless its meeting has lost its anchor" {
  board = board_with([:apia, :london], "2027-01-11 09:00")
  text = json.encode(board)
  expect json.try_decode<Board>(text) == board and board.has_sound_ids()
  expect json.try_decode<Board>(text.replace(`"anchor":1`, `"anchor":9`)) is none
  expect not json.decode<Board>(text.replace(`"id":2`, `"id":1`)).has_sound_ids()
}
