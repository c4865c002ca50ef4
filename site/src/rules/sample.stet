// The board that a first visit sees. Each meeting shows something different that can go wrong.
import ./board { Board, Meeting }
import ./calendar { Minute, Weekday }
import ./cities { City }
import ./clock { Reading }
import ./office { OfficeId }
import ./series { Repeat, Series }

const example = board()

pub fn board() -> Board {
  var sample = Board()
  apia = sample.add_office(City.apia.office(OfficeId(0)))
  auckland = sample.add_office(City.auckland.office(OfficeId(0)))
  london = sample.add_office(City.london.office(OfficeId(0)))
  los_angeles = sample.add_office(City.los_angeles.office(OfficeId(0)))
  pago_pago = sample.add_office(City.pago_pago.office(OfficeId(0)))

  add(edit sample, "Monday kickoff", at(apia, :monday, 10 * 60), [london])
  add(edit sample, "Shipping desk", at(los_angeles, :tuesday, 13 * 60), [london])
  add(edit sample, "All hands", at(london, :wednesday, 14 * 60), [])
  add(edit sample, "Finance check-in", at(apia, :thursday, 11 * 60, repeat: :fortnightly), [london])

  servers = at(auckland, :sunday, 2 * 60 + 30, repeat: :monthly(:first))
  add(edit sample, "Server upgrades", servers, [apia, los_angeles, pago_pago])
  sample
}

// Whether there's nothing in it that someone has entered, so that replacing it would lose nothing.
pub fn is_empty_or_example(other: Board) -> Bool {
  claim if result { other.offices.is_empty() or other.offices == example.offices }
  claim if result {
    other.meetings.is_empty() or other.meetings == example.meetings
  }

  other.offices.is_empty()
    or (other.offices == example.offices and other.meetings == example.meetings)
}

fn at(anchor: OfficeId, weekday: Weekday, minute: Minute, repeat: Repeat = :weekly) -> Series {
  day = calendar.on_or_after(calendar.year_start(2027), weekday)
  var series = Series(anchor, Reading(day, minute))
  series.set_repeat(day, repeat)
  series
}

fn add(edit sample: Board, name: Str, series: Series, absent: List<OfficeId>) {
  id = sample.add_meeting(name, series) else panic("the sample has every anchor")
  sample.update_meeting(Meeting { id, name, series, absent })
}
