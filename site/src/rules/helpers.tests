import time
import ./calendar { Day }
import ./clock { Instant, Reading }

// Reads a date such as "2027-03-14".
pub fn day(text: Str) -> Day {
  (time.Date.parse(text) else panic("not a date")).day_number()
}

// Reads a date and a time such as "2027-03-14 02:30".
pub fn reading(text: Str) -> Reading {
  of_day = time.TimeOfDay.parse(text[11..]) else panic("not a time")
  Reading(day(text[..10]), of_day.hour * 60 + of_day.minute)
}

pub fn utc(text: Str) -> Instant { Instant { minutes: reading(text).minutes } }
