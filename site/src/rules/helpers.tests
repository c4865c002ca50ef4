import time
import ./calendar { Day }
import ./choice { Target }
import ./clock { Instant, Reading }
import ./board { Board }
import ./cities { City }
import ./office { Length, OfficeId }
import ./series { Move, Repeat, Series }

// Reads a date such as "2027-03-14".
pub fn day(text: Str) -> Day {
  (time.Date.parse(text) else panic("not a date")).day_number()
}

// Reads a date and a time such as "2027-03-14 02:30".
pub fn reading(text: Str) -> Reading {
  of_day = time.TimeOfDay.parse(text[11..]) else panic("not a time")
  Reading(day(text[..10]), of_day.hour * 60 + of_day.minute)
}

pub fn utc(text: Str) -> Instant { Instant { minutes: reading(text).minutes } }

pub fn weekly(anchor: OfficeId, start: Str) -> Series { Series(anchor, reading(start)) }

pub fn repeating(series: Series, repeat: Repeat) -> Series {
  var changed = series
  changed.set_repeat(series.day, repeat)
  changed
}

pub fn calling_off(series: Series, date: Str) -> Series {
  var changed = series
  changed.set_called_off(day(date), true)
  changed
}

// Moves the meeting that's planned for `date` to a time in the anchor city.
pub fn moving(series: Series, date: Str, to: Str, length: Length? = none) -> Series {
  var changed = series
  changed.set_move(day(date), Move { to: Target { reading: reading(to) }, run: day(date), length })
  changed
}

// A board with one weekly meeting, which is anchored in the first of the cities.
pub fn board_with(cities: [City], start: Str) -> Board {
  var board = Board()
  for city in cities { board.add_office(city.office(OfficeId(0))) }
  board.add_meeting("Call", weekly(OfficeId(1), start))
  board
}
