// Writes a year of a meeting as an iCalendar file (RFC 5545). Each date is an event of its own in
// UTC, so that no calendar's idea of a time zone can move it.
import codec
import ./board { Meeting }
import ./clock { Instant, Reading }
import ./row { Row }
import ./calendar { Day }
import ./words

const longest_line = 75

data Event { day: Day, start: Instant, end: Instant }

// Dates that are called off or undecided are left out.
fn events(meeting: Meeting, rows: [Row]) -> List<Event> {
  spec held = rows.filter(row => row.timing is :at(_))

  // Each date that's held has one event, which starts at its instant and lasts as long as it does.
  claim result.size == held.size and every i, row in held {
    result[i].day == row.day
      and row.timing == :at(result[i].start)
      and result[i].end.minutes - result[i].start.minutes == meeting.length_on(row.day)
  }

  rows.filter(row => row.timing is :at(_)).map(row => {
    :at(start) = row.timing else never
    Event { day: row.day, start, end: start.plus(meeting.length_on(row.day)) }
  })
}

pub fn calendar_file(meeting: Meeting, rows: [Row], now: Moment) -> Text {
  written = Instant { minutes: now.ms() / 60_000 }
  var lines: List<Text> = [
    "BEGIN:VCALENDAR",
    "VERSION:2.0",
    "PRODID:-//Date Line Meeting Table//EN",
  ]
  for event in events(meeting, rows) {
    lines.extend([
      "BEGIN:VEVENT",
      "UID:{event.day}-{Int(meeting.id)}-{codec.hex(meeting.name)}",
      "DTSTAMP:{stamp(written)}",
      "DTSTART:{stamp(event.start)}",
      "DTEND:{stamp(event.end)}",
      "SUMMARY:{escaped(meeting.name)}",
      "END:VEVENT",
    ])
  }

  lines.push("END:VCALENDAR")
  lines.map(line => folded(line)).join("")
}

fn stamp(instant: Instant) -> Text {
  utc = Reading { minutes: instant.minutes }
  "{calendar.date_of(utc.day())}T{words.time_text(utc.minute())}00Z"
    .replace("-", "")
    .replace(":", "")
}

fn escaped(text: Str) -> Text {
  text
    .replace("\\", "\\\\")
    .replace(";", "\\;")
    .replace(",", "\\,")
    .replace("\r", "")
    .replace("\n", "\\n")
}

// A long line goes on after a line break and a space, and is never cut inside a character.
fn folded(line: Str) -> Text {
  var text = Text(line.first_bytes(longest_line))
  var done = text.size
  while done < line.size {
    piece = line[done..].first_bytes(longest_line - 1)
    text.add("\r\n {piece}")
    done += piece.size
  }

  text + "\r\n"
}

expect escaped("a,b;c\\\r\nd") == `a\,b\;c\\\nd`

test "a folded line is short enough, and unfolds to what it was" (piece: Text) {
  line = escaped(piece).repeat(9)
  expect folded(line).split_text("\r\n").all(part => part.size <= longest_line)
  expect folded(line).replace("\r\n ", "") == line + "\r\n"
}
