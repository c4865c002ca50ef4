import ./cities { City }
import ./helpers { board_with, weekly }

test "offices are in the order that a new day reaches them" {
  var board = board_with([:honolulu, :apia, :london], "2027-01-11 09:00")
  expect board.offices.map(it => it.name) == ["Apia", "London", "Honolulu"]
  board.update_office(City.pago_pago.office(board.offices[0].id))
  expect board.offices.map(it => it.name) == ["London", "Honolulu", "Pago Pago"]
}

test "an office can be removed only once no meeting is anchored there" {
  var board = board_with([:apia, :london], "2027-01-11 09:00")
  board.remove_office(OfficeId(1))
  board.remove_office(OfficeId(2))
  expect board.offices.map(it => it.name) == ["Apia"]
  board.remove_meeting(board.meetings[0].id)
  board.remove_office(OfficeId(1))
  expect board.offices.is_empty()
}

test "a saved board reads back, unless its meeting has lost its anchor" {
  board = board_with([:apia, :london], "2027-01-11 09:00")
  text = json.encode(board)
  expect json.try_decode<Board>(text) == board and board.has_sound_ids()
  expect json.try_decode<Board>(text.replace(`"anchor":1`, `"anchor":9`)) is none
  expect not json.decode<Board>(text.replace(`"id":2`, `"id":1`)).has_sound_ids()
}

type Id = Int where 1 <= it <= 8
type Step = add_office(City) | edit_office(Id, City) | remove_office(Id) | add(Id) | remove(Id)

test "no id is ever given out twice, and the columns stay in order" (steps: List<Step>) {
  var board = Board(), given = Set<Int>()
  for step in steps {
    match step {
      :add_office(city) => expect given.add(Int(board.add_office(city.office(OfficeId(1)))))
      :edit_office(id, city) => board.update_office(city.office(OfficeId(id)))
      :remove_office(id) => board.remove_office(OfficeId(id))
      :add(anchor) => if board.add_meeting("Call", weekly(OfficeId(anchor), "2027-01-11 09:00"))
          is some(id) {
        expect given.add(Int(id))
      }
      :remove(id) => board.remove_meeting(MeetingId(id))
    }

    expect board.has_sound_ids()
    expect board.offices == board.offices.sorted_by(it => -it.clock.standard)
  }

  expect json.try_decode<Board>(json.encode(board)) == board
}

test "a file whose next id is already in use is refused" {
  text = json.encode(board_with([:apia, :london], "2027-01-11 09:00"))
  expect [3, 4, 1 << 40].map(id => {
    json.decode<Board>(text.replace(`"next_id":4`, "\"next_id\":{id}")).has_sound_ids()
  }) == [false, true, false]
}
