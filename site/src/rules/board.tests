import ./board_file { read_board }
import ./calendar { the, yearly }
import ./cities { City }
import ./clock { Change, Clock, Offset, Summer }
import ./helpers { board_with, utc, weekly }

test "offices are in the order that a new day reaches them" {
  var board = board_with([:honolulu, :apia, :london], "2027-01-11 09:00")
  expect board.offices.map(it => it.name) == ["Apia", "London", "Honolulu"]
  board.update_office(City.pago_pago.office(board.offices[0].id))
  expect board.offices.map(it => it.name) == ["London", "Honolulu", "Pago Pago"]
}

// The positions of two offices, if the later one's clock is sometimes ahead and never behind. An
// offset only changes at a jump, so it's enough to look at those.
fn out_of_order(board: Board) -> (Int, Int)? {
  years = List.filled_by(102, i => 1999 + i)
  jumps = board.offices.flat_map(it => years.flat_map(year => it.clock.jumps(year)))
  instants = Set.of(jumps.map(it => it.instant) + [utc("2027-01-01 00:00")]).keys()
  offsets = board.offices.map(office => instants.map(it => office.clock.offset_at(it)))
  for later in 0..offsets.size {
    for earlier in 0..later {
      leads = List.filled_by(instants.size, i => offsets[later][i] - offsets[earlier][i])
      if leads.any(it => it > 0) and leads.all(it => it >= 0) { return (earlier, later) }
    }
  }

  none
}

// Enters the clocks in that order and backwards, by adding offices, editing them and opening a
// file.
fn expect_in_order(clocks: List<Clock>) {
  for entered in [clocks, clocks.reversed()] {
    offices = List.filled_by(entered.size, i => Office {
      id: OfficeId(i + 1),
      name: "{i}",
      clock: entered[i],
    })

    var added = Board(), edited = Board()
    for office in offices {
      added.add_office(office)
      edited.add_office(Office { ..office, clock: Clock { standard: office.clock.standard } })
    }

    for office in offices { edited.update_office(office) }
    file = "\{\"offices\":{json.encode(offices)},\"meetings\":[],\"next_id\":{offices.size + 1}}"
    for board in [added, edited, read_board(file) else panic("refused")] {
      expect board.offices.sorted_by(it => Int(it.id)) == offices
      expect out_of_order(board) is none
    }
  }
}

test "a clock that's sometimes ahead of another, and never behind, comes first" (
  standard: Offset,
  one: Summer,
  other: Summer,
) {
  // Clocks that differ in just one thing are the likeliest never to overtake each other.
  summers: List<Summer?> = [
    none,
    one,
    Summer { ..one, begins: other.begins },
    Summer { ..one, ends: other.ends },
    Summer { ..one, shift: other.shift },
  ]

  expect_in_order(
    summers.map(summer => Clock { standard, summer })
      + [Clock { standard: min(standard + one.shift, 14 * 60) }]
  )
}

test "the listed cities are in order, and so are clocks that differ only in a rare year" {
  expect_in_order(City.all.map(it => it.clock()))

  // February has a fifth Sunday in 2004, 2032, 2060 and 2088 alone.
  ends = Change { day: yearly(10, 1), at: 120 }
  expect_in_order([calendar.Week.last, :fourth].map(week => Clock {
    standard: 0,
    summer: Summer { begins: Change { day: the(week, :sunday, 2), at: 120 }, ends },
  }))
}

test "an office can be removed only once no meeting is anchored there" {
  var board = board_with([:apia, :london], "2027-01-11 09:00")
  board.remove_office(OfficeId(1))
  board.remove_office(OfficeId(2))
  expect board.offices.map(it => it.name) == ["Apia"]
  board.remove_meeting(board.meetings[0].id)
  board.remove_office(OfficeId(1))
  expect board.offices.is_empty()
}

test "a saved board reads back, unless its meeting has lost its anchor" {
  board = board_with([:apia, :london], "2027-01-11 09:00")
  text = json.encode(board)
  expect json.try_decode<Board>(text) == board and board.has_sound_ids()
  expect json.try_decode<Board>(text.replace(`"anchor":1`, `"anchor":9`)) is none
  expect not json.decode<Board>(text.replace(`"id":2`, `"id":1`)).has_sound_ids()
}

type Id = Int where 1 <= it <= 8
type Step = add_office(City) | edit_office(Id, City) | remove_office(Id) | add(Id) | remove(Id)

test "no id is ever given out twice, and the columns stay in order" (steps: List<Step>) {
  var board = Board(), given = Set<Int>()
  for step in steps {
    match step {
      :add_office(city) => expect given.add(Int(board.add_office(city.office(OfficeId(1)))))
      :edit_office(id, city) => board.update_office(city.office(OfficeId(id)))
      :remove_office(id) => board.remove_office(OfficeId(id))
      :add(anchor) => if board.add_meeting("Call", weekly(OfficeId(anchor), "2027-01-11 09:00"))
          is some(id) {
        expect given.add(Int(id))
      }
      :remove(id) => board.remove_meeting(MeetingId(id))
    }

    expect board.has_sound_ids()
    expect board.offices == board.offices.sorted_by(it => -it.clock.standard)
  }

  expect json.try_decode<Board>(json.encode(board)) == board
}

test "a file whose next id is already in use is refused" {
  text = json.encode(board_with([:apia, :london], "2027-01-11 09:00"))
  expect [3, 4, 1 << 40].map(id => {
    json.decode<Board>(text.replace(`"next_id":4`, "\"next_id\":{id}")).has_sound_ids()
  }) == [false, true, false]
}
