// Puts a year of one meeting into sentences.
import ./board { Board, Meeting }
import ./calendar { Day }
import ./clock { Jump, Reading }
import ./drift { Stretch, Trouble, Visit }
import ./office { Office, Verdict }
import ./row { Row }
import ./series { Series }
import ./words

// `days` has the planned dates that it's about, in the anchor city.
pub data Finding { verdict: Verdict, days: List<Day>, title: Text, detail: Text }

// Those about the whole series come first, and then the holidays in order of date.
pub fn findings(board: Board, meeting: Meeting, rows: [Row]) -> List<Finding> {
  anchor = board.anchor_of(meeting.series)
  var found = List<Finding>(), holidays = List<Finding>()
  for office in board.offices {
    visits = drift.visits(rows, office)
    for trouble in drift.troubles(
      visits,
      office,
      anchor,
      is_rotation: meeting.series.is_rotation(),
    ) {
      found.push(describe(trouble, visits.size, office, anchor))
    }

    for visit in visits {
      span = office.span(visit.instant, meeting.length_on(visit.day))
      holiday = office.holiday_in(span) else continue
      if visit.verdict != :holiday { continue }

      title = "{holiday.name} in {office.name}"
      detail = "The meeting on {words.day_text(visit.start.day())} there falls on the holiday."
      holidays.push(Finding { verdict: :holiday, days: [visit.day], title, detail })
    }
  }

  found + holidays.sorted_by(it => it.days[0])
}

pub fn is_all_clear(rows: [Row]) -> Bool {
  // Nobody is told that all is well while a date is undecided, or doesn't suit someone who attends.
  claim if result {
    every row in rows {
      row.timing is not :undecided
        and every cell in row.cells { cell.verdict is (none | some(:in_hours)) }
    }
  }

  rows.all(row => row.timing is not :undecided and (row.worst() else :in_hours) == :in_hours)
    and rows.any(row => row.worst() is not none)
}

// Sums up the year in a few words.
pub fn outlook(rows: [Row]) -> Text {
  undecided = rows.count(it => it.timing is :undecided)
  if undecided > 0 {
    return "{undecided.with_noun("date needs", "dates need")} a choice"
  }

  held = rows.filter_map(it => it.worst())
  if held.is_empty() { return "Nobody meets" }
  suiting = held.count(it => it == :in_hours)
  if suiting == held.size {
    "All {held.size} suit everyone"
  } else {
    "{suiting} of {held.size} suit everyone"
  }
}

// A title and a sentence for a date whose time the anchor's clock skips or repeats.
pub fn clock_choice(series: Series, anchor: Office, row: Row) -> (Text, Text)? {
  reading = series.target_on(row.day).reading
  resolution = anchor.clock.resolve(reading)
  if resolution is :once(_) or row.timing is :called_off { return none }

  time = words.time_text(reading.minute())
  happens = if resolution is :skipped(_, _) { "is skipped" } else { "happens twice" }
  detail = match (row.timing, resolution) {
    (:at(instant), :repeated(earlier, _)) =>
      "You chose the {if instant == earlier { "first" } else { "second" }} one."
    (:at(instant), _) => "You chose {words.time_text(anchor.clock.read(instant).minute())} instead."
    else => "That meeting has no time anywhere else until you choose."
  }

  ("{time} {happens} in {anchor.name} on {words.day_text(reading.day())}", detail)
}

// What the anchor's cell shows for the meeting that's planned for `day`.
fn start_in_anchor(series: Series, anchor: Office, day: Day) -> Reading {
  match series.timing_on(day, anchor.clock) {
    :at(instant) => anchor.clock.read(instant)
    else => series.target_on(day).reading
  }
}

// A moved meeting's planned date, or its planned time if it's still on that date.
pub fn moved_mark(series: Series, anchor: Office, day: Day) -> Text {
  if start_in_anchor(series, anchor, day).day() != day { return "Moved from {words.day_text(day)}" }
  "Moved from {words.time_text(series.reading_on(day).minute())} in {anchor.name}"
}

// Says where the meetings that are planned for `days` have been moved to.
pub fn run_text(series: Series, anchor: Office, days: [Day]) -> Text {
  starts = days.map(day => start_in_anchor(series, anchor, day))
  place = "in {anchor.name}{lengths_text(series, days)}"
  if days.size == 1 {
    return "The meeting planned for {words.day_text(days[0])} is now on {words.dated_text(starts[0])} {place}."
  }

  "{days.size} meetings, planned for {words.dates_text(series, days)}, are now at {words.readings_text(starts)} {place}."
}

// The lengths that those meetings have of their own, which the series' Length doesn't show.
fn lengths_text(series: Series, days: [Day]) -> Text {
  own = days.filter_map(day => (try series.moves.get(day)).length)
  if own.is_empty() { return "" }
  lengths = words.listed(Set.of(own).keys().map(it => words.length_text(it)), "or")
  if own.size == days.size { ", for {lengths}" } else { ", {own.size} of them for {lengths}" }
}

table phrase(verdict: Verdict) -> Str {
  :weekend => "onto the weekend"
  :night   => "into the night"
  :early   => "early"
  :late    => "late"
  else     => ""
}

fn describe(trouble: Trouble, held: Int, office: Office, anchor: Office) -> Finding {
  first = trouble.visits[0]
  count = trouble.visits.size
  how_many = if count == held { "Every meeting" } else { "{count} of {held} meetings" }
  var detail = "{how_many}, at {times_text(trouble.visits)}"
  if not trouble.stretches.is_empty() {
    detail.add(", {words.and_list(trouble.stretches.map(stretch_text))}")
  }

  detail.add(".")
  in_anchor = anchor.clock.read(first.instant).day()
  if trouble.verdict == :weekend and first.start.day() != in_anchor {
    (here, there) = (calendar.weekday_of(in_anchor), calendar.weekday_of(first.start.day()))
    detail.add(" {here.label} in {anchor.name} is {there.label} there.")
  }

  for cause in trouble.causes { detail.add(" {jump_text(cause.office, cause.jump)}.") }

  title = if trouble.is_drift {
    "Drifts {phrase(trouble.verdict)} in {office.name}"
  } else {
    "{trouble.verdict.label} in {office.name}"
  }

  Finding { verdict: trouble.verdict, days: trouble.visits.map(it => it.day), title, detail }
}

pub fn times_text(visits: [Visit]) -> Text { words.readings_text(visits.map(it => it.start)) }

// The times and dates of an office's bands that are under an eighth of the year. On a phone, those
// have no room for a label in the year's picture.
pub fn short_bands(rows: [Row], office: Office) -> List<(Text, Text)> {
  var dates = Map<Text, List<Text>>()
  for band in drift.bands(rows, office) {
    if 8 * (band.until - band.from) >= rows.size { continue }

    stretch = Stretch { first: band.start.day(), last: band.last }
    dates.get_or_insert(words.reading_text(band.start), []).push(stretch_text(stretch))
  }

  dates.map((time, stretches) => (time, words.and_list(stretches)))
}

// Counts an office's awkward calls, as in "17 early, 18 late".
pub fn tally_text(visits: [Visit]) -> Text {
  [Verdict.early, :late, :night, :weekend]
    .filter_map(verdict => {
      count = visits.count(it => it.verdict == verdict)
      if count == 0 { none } else { "{count} {verdict.name}" }
    })
    .join(", ")
}

fn stretch_text(stretch: Stretch) -> Text {
  if stretch.first == stretch.last { return "on {words.date_text(stretch.first)}" }
  "from {words.date_text(stretch.first)} to {words.date_text(stretch.last)}"
}

pub fn jump_text(office: Str, jump: Jump) -> Text {
  "Clocks in {office} go {jump.direction()} on {words.date_text(jump.day())}"
}
