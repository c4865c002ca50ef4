// Reads what someone types into a cell, such as "9:30", "Tue 2-3pm" or "Sun 14 Mar 02:30".
import time
import ./calendar { Day, Minute, Weekday, minutes_per_day }
import ./clock { Reading }
import ./words

// What the cell showed, which supplies whatever isn't typed. A weekday is looked for in the seven
// days from `week_start`.
pub data Context { day: Day, minute: Minute?, week_start: Day, year: Int }

// What an office's clock should read when a meeting begins, and when it ends if that was typed.
pub data Entry { start: Reading, end: Reading? = none }

// What was typed after a range's hyphen, en dash or "to". `suffix` is its "am" or "pm".
type End = missing | unreadable | at(minute: Minute, suffix: Text?)

pub type Mistake =
  | unreadable
  | unreadable_end
  | no_time
  | no_start(day_words: List<Text>, end: Minute)
  | no_such_date
  | wrong_weekday(Day, Weekday)

pub fn Mistake.explain(self) -> Text {
  match self {
    :unreadable => "Type a time such as 9:30, Tue 4pm or 14 Mar 02:30."
    :unreadable_end => "The end can't be read. Type just a time of day there, as in Tue 9-10:30."
    :no_time => "Add a time of day, such as 9:30."
    :no_start(day_words, end) => advice_for_no_start(day_words, end)
    :no_such_date => "There's no such date from {calendar.first_year} to {calendar.last_year}."
    :wrong_weekday(day, typed) => "{words.date_text(day)} {calendar.year_of(day)} is a {calendar.weekday_of(day).label}, not a {typed.label}."
  }
}

// The one time that was typed may have been meant as the start, or a start taken for a year.
fn advice_for_no_start(day_words: [Text], end: Minute) -> Text {
  until = words.time_text(end)
  as_start = "To start at {until}, type {quoted(day_words, until)}."
  if day_words.last() is some(year) and year.size == 4 and read_time(year) is some(start) {
    range = quoted(day_words[..day_words.size - 1], "{words.time_text(start)}-{until}")
    return "After a date, {year} is a year and not a start time. For a range, type {range}. {as_start}"
  }

  range = quoted(day_words, "{words.time_text((end - 60).floor_mod(minutes_per_day))}-{until}")
  "An end needs a start time before it, as in {range}. {as_start}"
}

fn quoted(day_words: [Text], times: Str) -> Text {
  "“{day_words.map(word => "{word[..1].upper_ascii()}{word[1..]} ").join("")}{times}”"
}

pub fn read_entry(text: Str, context: Context) -> Entry {
  var parts = text.lower_ascii()
    .replace(",", " ")
    .split(' ')
    .filter(it => not it.is_empty())
    .map(it => Text(it))
  end = take_end(edit parts)
  if parts.is_empty() and end is not :at(_, _) { fail Mistake.unreadable }

  start = read_start(parts, end, context)
  match end {
    :missing => Entry { start }
    :unreadable => fail Mistake.unreadable_end
    :at(minute, _) => Entry { start, end: next_reading(start, minute) }
  }
}

// An entry that has an end never takes its start from the time that the cell showed.
pub proof fn ranges_have_their_own_start(text: Str, context: Context, other: Minute?) {
  claim if read_entry(text, context) returns found and found.end is not none {
    read_entry(text, Context { ..context, minute: other }) returns again and again == found
  }
}

// That time of day on the start's date, or on the next if it isn't later than the start.
fn next_reading(start: Reading, minute: Minute) -> Reading {
  claim result.minute() == minute
  claim result.day() == if minute > start.minute() { start.day() } else { start.day() + 1 }

  Reading { minutes: start.minutes + (minute - start.minute() - 1).floor_mod(minutes_per_day) + 1 }
}

// Takes off what follows the last hyphen, en dash or "to". Those in "2027-03-02" and "october"
// don't count.
fn take_end(edit parts: List<Text>) -> End {
  for position in reverse 0..parts.size {
    part = copy parts[position]
    if is_iso_date(part) or month_named(part) is not none { continue }

    (before, after) = cut_range(part) else continue
    end = "{after} {parts[position + 1..].join(" ")}"
    parts.truncate(position)
    if not before.is_empty() { parts.push(before) }
    return read_end(end.trim())
  }

  :missing
}

fn read_end(text: Str) -> End {
  minute = read_time(text) else return :unreadable
  :at(minute, ["am", "pm"].first_where(it => text.ends_with(it)).map(it => Text(it)))
}

fn cut_range(part: Str) -> (Str, Str)? {
  cuts = ["-", "–", "to"].filter_map(mark => {
    (before, after) = part.cut_last_text(mark)
    (before, try after)
  })

  cuts.max_by(((before, _)) => before.size)
}

fn read_start(take parts: List<Text>, end: End, context: Context) -> Reading {
  typed = copy parts
  weekday = take_weekday(edit parts)
  date = take_date(edit parts, context)
  minute = if parts.is_empty() {
    match end {
      :missing => context.minute else fail Mistake.no_time
      :unreadable => fail Mistake.unreadable_end
      :at(until, _) => fail Mistake.no_start(typed, until)
    }
  } else {
    read_start_time(parts.join(" "), end) else fail Mistake.unreadable
  }

  named = weekday else return Reading(date else context.day, minute)
  day = date else calendar.on_or_after(context.week_start, named)
  if calendar.weekday_of(day) != named { fail Mistake.wrong_weekday(day, named) }
  Reading(day, minute)
}

// A start with no am or pm takes the end's, if that puts it earlier in the day than the end.
fn read_start_time(text: Str, end: End) -> Minute? {
  if end is :at(until, some(suffix))
      and read_time("{text}{suffix}") is some(start)
      and start < until {
    return start
  }

  read_time(text)
}

// A name may be cut short, to three letters or more.
fn is_short_for(part: Str, name: Str) -> Bool {
  part.size >= 3 and name.lower_ascii().starts_with(part)
}

fn take_weekday(edit parts: List<Text>) -> Weekday? {
  for weekday in Weekday.all {
    position = parts.find_where(part => is_short_for(part, weekday.label)) else continue
    _ = parts.remove(position)
    return weekday
  }

  none
}

fn month_named(part: Str) -> Int? {
  (try time.month_names.find_where(name => is_short_for(part, name))) + 1
}

fn number_at(parts: [Text], position: Int) -> Int? { (try parts.get(position)).parse_digits(10) }

// Whether it's written like one, even if there's no such date.
fn is_iso_date(part: Str) -> Bool {
  part.split('-').map(it => it.size) == [4, 2, 2] and part.bytes.all(c => c == '-' or c.is_digit())
}

fn take_date(edit parts: List<Text>, context: Context) -> Day? {
  if parts.find_where(part => is_iso_date(part)) is some(position) {
    date = time.Date.parse(parts.remove(position)) else fail Mistake.no_such_date
    return checked_day(date.year, date.month, date.day)
  }

  position = parts.find_where(part => month_named(part) is not none) else return none
  month = month_named(parts[position]) else never

  // The day is just before the month, or else just after it. A year may follow them both.
  is_day_first = position > 0 and number_at(parts, position - 1) is not none
  start = if is_day_first { position - 1 } else { position }
  day = number_at(parts, if is_day_first { start } else { start + 1 }) else fail Mistake.unreadable
  parts.remove_range(start, start + 2)

  year = number_at(parts, start) else 0
  if year < calendar.first_year or year > calendar.last_year {
    return day_without_year(month, day, context)
  }

  _ = parts.remove(start)
  checked_day(year, month, day)
}

// Round the new year, the cell's own week and those soon after it have dates that aren't in the
// year that's showing.
fn day_without_year(month: Int, day: Int, context: Context) -> Day {
  spec is_near = any near in context.day - 6..=context.day + 60 {
    calendar.date_of(near).month == month and calendar.date_of(near).day == day
  }

  claim if is_near { succeeds and -6 <= result - context.day <= 60 }
  claim if succeeds {
    calendar.date_of(result).month == month
      and calendar.date_of(result).day == day
      and (is_near or calendar.year_of(result) == context.year)
  }

  for near in context.day - 6..=context.day + 60 {
    date = calendar.date_of(near)
    if date.month == month and date.day == day { return near }
  }

  checked_day(context.year, month, day)
}

fn checked_day(year: Int, month: Int, day: Int) -> Day {
  if year < calendar.first_year or year > calendar.last_year { fail Mistake.no_such_date }
  calendar.day_of(year, month, day) else fail Mistake.no_such_date
}

// Reads "9", "930", "9:30", "9.30", "9:30 pm" or "noon", in lower case.
pub fn read_time(text: Str) -> Minute? {
  if text == "noon" { return 12 * 60 }
  if text == "midnight" { return 0 }

  for (suffix, added) in [("am", 0), ("pm", 12)] {
    (hour, minute) = try read_digits((text.strip_suffix(suffix) else continue).trim())
    return if 1 <= hour <= 12 { Minute.of((hour % 12 + added) * 60 + minute) } else { none }
  }

  (hour, minute) = try read_digits(text)
  Minute.of(hour * 60 + minute)
}

fn read_digits(text: Str) -> (Int, Int)? {
  if text.size > 5 { return none }
  spelled = text.replace(".", ":")
  (before, after) = spelled.cut(':')
  number = try before.parse_digits(10)
  if after is none and before.size <= 2 { return (number, 0) }

  (hour, minute) = match after {
    some(digits) if digits.size == 2 => (number, try digits.parse_digits(10))
    none if before.size <= 4 => (number / 100, number % 100)
    else => return none
  }

  if minute < 60 { (hour, minute) } else { none }
}
