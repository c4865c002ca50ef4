// How days, times and series are written. Times use the 24-hour clock, so that no row can be
// misread by half a day.
import time
import ./calendar { Day, Week, Weekday }
import ./clock { Jump, Reading }
import ./series { Repeat, Series }

pub fn time_text(minute: Int) -> Text { "{(minute / 60).zero_pad(2)}:{(minute % 60).zero_pad(2)}" }

pub fn short_month(month: Int) -> Text { time.month_names[month - 1][..3] }

pub fn date_text(day: Day) -> Text {
  date = calendar.date_of(day)
  "{date.day} {short_month(date.month)}"
}

pub fn day_text(day: Day) -> Text { "{calendar.weekday_of(day).short} {date_text(day)}" }

pub fn full_day_text(day: Day) -> Text { "{day_text(day)} {calendar.year_of(day)}" }

pub fn full_days_text(days: [Day]) -> Text { and_list(days.map(full_day_text)) }

pub fn reading_text(reading: Reading) -> Text {
  "{calendar.weekday_of(reading.day()).short} {time_text(reading.minute())}"
}

pub fn dated_text(reading: Reading) -> Text {
  "{day_text(reading.day())} {time_text(reading.minute())}"
}

// An end on another date than the start has its weekday.
pub fn until_text(start: Reading, end: Reading) -> Text {
  "until {if end.day() == start.day() { time_text(end.minute()) } else { reading_text(end) }}"
}

// Each weekday and time that's among them, once.
pub fn readings_text(readings: [Reading]) -> Text {
  listed(Set.of(readings.map(reading_text)).keys(), "or")
}

// Some of a series' dates, in order. Three or more in a row are written as "6 Apr to 21 Sep".
pub fn dates_text(series: Series, days: [Day]) -> Text {
  var runs = List<List<Day>>()
  for i, day in days {
    if i == 0 or series.next_day(days[i - 1] + 1) != day { runs.push([]) }
    runs[runs.size - 1].push(day)
  }

  and_list(runs.flat_map(run => {
    texts = run.map(date_text)
    if run.size < 3 { texts } else { ["{texts[0]} to {texts[run.size - 1]}"] }
  }))
}

pub fn jump_text(office: Str, jump: Jump) -> Text {
  "Clocks in {office} go {jump.direction()} on {date_text(jump.day())}"
}

pub fn offset_text(offset: Int) -> Text {
  if offset == 0 { return "UTC" }
  (hours, minutes) = (offset.abs() / 60, offset.abs() % 60)
  "UTC{if offset < 0 { "−" } else { "+" }}{hours}"
    + if minutes == 0 { "" } else { ":{minutes.zero_pad(2)}" }
}

pub fn length_text(minutes: Int) -> Text {
  if minutes < 60 { return "{minutes} min" }
  if minutes % 60 == 0 { "{minutes / 60} h" } else { "{minutes / 60} h {minutes % 60} min" }
}

pub table ordinal(week: Week) -> Str {
  :first  => "First"
  :second => "Second"
  :third  => "Third"
  :fourth => "Fourth"
  :last   => "Last"
}

pub fn repeat_text(repeat: Repeat, weekday: Weekday) -> Text {
  match repeat {
    :weekly => "Every {weekday.label}"
    :fortnightly => "Every other {weekday.label}"
    :monthly(week) => "{ordinal(week)} {weekday.label} of the month"
  }
}

pub fn series_text(series: Series) -> Text {
  times = and_list(series.turns.sorted().map(minute => time_text(minute)))
  "{repeat_text(series.repeat, series.weekday())} at {times}"
    + if series.is_rotation() { " in turn" } else { "" }
}

pub fn and_list(items: [Text]) -> Text { listed(items, "and") }

pub fn listed(items: [Text], conjunction: Str) -> Text {
  if items.size < 2 { return items.join("") }
  "{items[..items.size - 1].join(", ")} {conjunction} {items[items.size - 1]}"
}

expect [0, 345, -210, 840].map(offset_text) == ["UTC", "UTC+5:45", "UTC−3:30", "UTC+14"]
expect [45, 60, 90].map(length_text) == ["45 min", "1 h", "1 h 30 min"]
expect full_day_text(20_829) == "Mon 11 Jan 2027"
expect and_list(["a"]) == "a" and and_list(["a", "b", "c"]) == "a, b and c"
