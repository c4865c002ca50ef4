import time
import ./calendar { Minute }
import ./cities { City }
import ./helpers { board_with, calling_off, moving, repeating }
import ./office { Length }

const now = time.parse("2027-03-01T09:05:00Z") else never

// Reads each stamp such as 20270403T133000Z that has this label, by the standard library.
fn instants(file: Str, label: Str) -> List<Instant> {
  file.split_text("\r\n").filter_map(line => {
    text = try line.strip_prefix("{label}:")
    spelled = "{text[..4]}-{text[4..6]}-{text[6..11]}:{text[11..13]}:{text[13..]}"
    Instant { minutes: (time.parse(spelled) else panic("not a stamp")).ms() / 60_000 }
  })
}

test "a whole file, with an event that ends in the next year" {
  board = board_with([:honolulu], "2027-01-29 13:15")
  series = repeating(board.meetings[0].series, :monthly(:last))
  meeting = Meeting { ..board.meetings[0], name: "A, b", series, length: 90 }
  expect calendar_file(meeting, row.rows_in(board, meeting, 2027)[11..], now).split_text("\r\n")
    == [
      "BEGIN:VCALENDAR",
      "VERSION:2.0",
      "PRODID:-//Date Line Meeting Table//EN",
      "BEGIN:VEVENT",
      "UID:21183-2-412c2062",
      "DTSTAMP:20270301T090500Z",
      "DTSTART:20271231T231500Z",
      "DTEND:20280101T004500Z",
      `SUMMARY:A\, b`,
      "END:VEVENT",
      "END:VCALENDAR",
      "",
    ]
}

test "a file reads back as the dates that are held, each at its full length" (
  city: City,
  minute: Minute,
  length: Length,
  own: Length,
) {
  board = board_with([city], "2027-01-10 {words.time_text(minute)}")
  series = calling_off(board.meetings[0].series, "2027-06-06")
  first_moved = moving(series, "2027-01-03", "2027-01-04 12:00", length: own)
  meeting = Meeting { ..board.meetings[0], series: first_moved, length }
  rows = row.rows_in(board, meeting, 2027)
  held = rows.filter_map(it => if it.timing is :at(start) { some(start) } else { none })
  file = calendar_file(meeting, rows, now)

  expect 49 <= held.size <= 51 and instants(file, "DTSTART") == held
  expect instants(file, "DTEND") == [held[0].plus(own)] + held[1..].map(start => start.plus(length))
  expect Set.of(file.lines().filter(line => line.starts_with("UID:"))).size == held.size
}
