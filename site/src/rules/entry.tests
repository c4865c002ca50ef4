import ./helpers { day, reading }

// The cell shows Wednesday 13 January, 10:15.
const cell = Context {
  day: day("2027-01-13"),
  minute: 615,
  week_start: day("2027-01-11"),
  year: 2027,
}

test "a time can be written in the usual ways" {
  for (typed, meant) in [
    ("9", "09:00"), ("930", "09:30"), ("0930", "09:30"), (" 9.30 ", "09:30"), ("23:59", "23:59"),
    ("4pm", "16:00"), ("4:05 PM", "16:05"), ("12am", "00:00"), ("12:30pm", "12:30"),
    ("noon", "12:00"), ("midnight", "00:00"),
  ] {
    expect read_entry(typed, cell) == Entry { start: reading("2027-01-13 {meant}") }
  }
}

test "a day can come before or after the time, or by itself" {
  for (typed, meant) in [
    ("Mon 9", "2027-01-11 09:00"), ("9am sunday", "2027-01-17 09:00"),
    ("Thurs", "2027-01-14 10:15"), ("14 Mar 2:30", "2027-03-14 02:30"),
    ("March 14, 9", "2027-03-14 09:00"), ("9:00 Mar 14", "2027-03-14 09:00"),
    ("Sun 14 Mar 2027", "2027-03-14 10:15"), ("29 feb 2028 8pm", "2028-02-29 20:00"),
    ("2027-11-07 01:30", "2027-11-07 01:30"), ("9 2027-11-07", "2027-11-07 09:00"),
    ("5 October 9", "2027-10-05 09:00"), ("9am 5 octo", "2027-10-05 09:00"),
  ] {
    expect read_entry(typed, cell) == Entry { start: reading(meant) }
  }
}

test "what isn't a time is refused" {
  for typed in [
    "", "24:00", "9:60", "9:5", "13pm", "0am", "9 30", "soon", "mon tue 9", "Mar", "09300",
  ] {
    expect read_entry(typed, cell) fails Mistake.unreadable
  }

  for typed in ["29 Feb 9:00", "0 May 9:00", "2027-02-30 9:00", "1850-01-01 9:00"] {
    expect read_entry(typed, cell) fails Mistake.no_such_date
  }

  expect read_entry("Tue", Context { ..cell, minute: none }) fails Mistake.no_time
}

test "a weekday that doesn't match its date is pointed out" {
  mistake = Mistake.wrong_weekday(day("2027-03-14"), :monday)
  expect read_entry("Mon 14 Mar 9:00", cell) fails Mistake.wrong_weekday(_, :monday)
  expect mistake.explain() == "14 Mar 2027 is a Sunday, not a Monday."
}

test "what a cell shows reads back as the same time" (weekday: Weekday, minute: Minute) {
  shown = Reading(cell.week_start + Int(weekday), minute)
  expect read_entry(words.reading_text(shown), cell) == Entry { start: shown }
}

test "a date from 6 days before the cell's to 60 after means that date, and any other is in the year that's showing" {
  own = day("2027-10-25") + each(0..75)
  year = each(2027, 2028)
  context = Context { day: own, minute: 615, week_start: calendar.monday_of(own), year }
  for meant in own - 20..=own + 70 {
    date = calendar.date_of(meant)
    expected = if -6 <= meant - own <= 60 {
      some(date)
    } else {
      time.Date.of(year, date.month, date.day)
    }

    if expected is some(found) {
      expect read_entry(words.date_text(meant), context)
        == Entry { start: Reading(found.day_number(), 615) }
    } else {
      expect read_entry(words.date_text(meant), context) fails Mistake.no_such_date
    }
  }
}

test "no text makes the reader panic" (first: Text, second: Text) {
  _ = read_entry("{first} mar {second}", cell) catch _ {}
  _ = read_entry(first, cell) catch _ {}
  _ = read_entry("{first}{each("-", "–", "to")}{second}", cell) catch _ {}
}

test "an end follows a hyphen, an en dash or “to”, with or without spaces" {
  mark = each("-", "–", "to", "TO")
  (left, right) = (each("", " "), each("", " "))
  for (typed, day_meant) in [
    ("9:00", "01-13"), ("0900", "01-13"), ("9 AM", "01-13"), ("Fri 9", "01-15"), ("9 Sat", "01-16"),
    ("2027-03-02 9:00", "03-02"), ("9 2027-03-02", "03-02"), ("5 October, 9", "10-05"),
    ("9am 5 October", "10-05"), ("9am 5 Oct", "10-05"),
  ] {
    expect read_entry("{typed}{left}{mark}{right}10:30", cell)
      == Entry { start: reading("2027-{day_meant} 09:00"), end: reading("2027-{day_meant} 10:30") }
  }
}

test "a start takes the end's am or pm, if that puts it earlier in the day" {
  for (typed, start, end) in [
    ("2-3pm", "14:00", "13 15:00"), ("11-1pm", "11:00", "13 13:00"), ("3-3pm", "03:00", "13 15:00"),
    ("12-1:30 pm", "12:00", "13 13:30"), ("12-1am", "00:00", "13 01:00"),
    ("11-12pm", "11:00", "13 12:00"), ("11-1am", "11:00", "14 01:00"),
    ("9am-10pm", "09:00", "13 22:00"), ("14-3pm", "14:00", "13 15:00"),
    ("0:30-1pm", "00:30", "13 13:00"), ("2pm-3", "14:00", "14 03:00"),
    ("9 to noon", "09:00", "13 12:00"), ("noon-1pm", "12:00", "13 13:00"),
    ("10pm-midnight", "22:00", "14 00:00"),
  ] {
    expect read_entry(typed, cell)
      == Entry { start: reading("2027-01-13 {start}"), end: reading("2027-01-{end}") }
  }
}

test "an end is on the start's date, unless it isn't later in the day" (from: Minute, to: Minute) {
  for end in [to, from] {
    expect read_entry("{words.time_text(from)}-{words.time_text(end)}", cell) == Entry {
      start: Reading(cell.day, from),
      end: Reading(cell.day + if end > from { 0 } else { 1 }, end),
    }
  }
}

test "a range that can't be read is never taken for a date" {
  for typed in [
    "9-", "9 to", "9-25:00", "9:00-25:00", "9-24:00", "23-Thu 1", "9-10 Tue", "9-0pm", "Wed -",
  ] {
    expect read_entry(typed, cell) fails Mistake.unreadable_end
  }

  for typed in ["-", "25-9", "9-10-11", "9:00-10-30", "9--10", "2027-3-2", "tomorrow 9"] {
    expect read_entry(typed, cell) fails Mistake.unreadable
  }

  expect read_entry("2027-02-30 9-10", cell) fails Mistake.no_such_date
}

test "an end is used exactly when a start time was typed before it, whatever the day looks like" (
  from: Minute,
  to: Minute,
) {
  for named in [
    "", "Wed", "wednesday,", "17 Mar", "Mar 17", "Wed 17 March", "17 Mar 2027", "Mar 17, 2000",
    "2027-03-17",
  ] {
    for mark in ["-", " - ", "–", " to "] {
      end = "{mark}{words.time_text(to)}"
      expect read_entry("{named}{end}", cell) fails _

      found = read_entry("{named} {words.time_text(from)}{end}", cell)
      expect found.start.minute() == from and found.end?.minute() == to
    }
  }
}

test "an end with no start time is answered with both things that it may have meant" {
  for (typed, range, start) in [
    ("Wed to 11pm", "Wed 22:00-23:00", "Wed 23:00"),
    ("thu 4 mar - 0:30", "Thu 4 Mar 23:30-00:30", "Thu 4 Mar 00:30"),
    ("Mar 9-10", "Mar 9 09:00-10:00", "Mar 9 10:00"),
    ("2027-03-02-15", "2027-03-02 14:00-15:00", "2027-03-02 15:00"),
    ("-1", "00:00-01:00", "01:00"),
    ("to 9", "08:00-09:00", "09:00"),
  ] {
    expect refusal(typed)
      == "An end needs a start time before it, as in “{range}”. To start at {start[start.size - 5..]}, type “{start}”."
  }

  expect refusal("Wed 17 Mar 2000-2100")
    == "After a date, 2000 is a year and not a start time. For a range, type “Wed 17 Mar 20:00-21:00”. To start at 21:00, type “Wed 17 Mar 2000 21:00”."
}

fn refusal(typed: Str) -> Text {
  _ = read_entry(typed, cell) catch mistake { return mistake.explain() }
  "It was used."
}
