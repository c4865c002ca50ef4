import time
import ./calendar { Day }

// Reads a date such as "2027-03-14".
pub fn day(text: Str) -> Day {
  (time.Date.parse(text) else panic("not a date")).day_number()
}
