// What checking a year of one meeting has found, in sentences.
import ./board { Board, Meeting }
import ./calendar { Day }
import ./drift { Trouble }
import ./office { Office, Verdict }
import ./row { Row }
import ./series { Series }
import ./words
import ./year_words

// `days` has the planned dates that it's about, in the anchor city.
pub data Finding { verdict: Verdict, days: List<Day>, title: Text, detail: Text }

// Those about the whole series come first, and then the holidays in order of date.
pub fn findings(board: Board, meeting: Meeting, rows: [Row]) -> List<Finding> {
  anchor = board.anchor_of(meeting.series)
  var found = List<Finding>(), holidays = List<Finding>()
  for office in board.offices {
    visits = drift.visits(rows, office)
    for trouble in drift.troubles(
      visits,
      office,
      anchor,
      is_rotation: meeting.series.is_rotation(),
    ) {
      found.push(describe(trouble, visits.size, office, anchor))
    }

    for visit in visits {
      span = office.span(visit.instant, meeting.length_on(visit.day))
      holiday = office.holiday_in(span) else continue
      if visit.verdict != :holiday { continue }

      title = "{holiday.name} in {office.name}"
      detail = "The meeting on {words.day_text(visit.start.day())} there falls on the holiday."
      holidays.push(Finding { verdict: :holiday, days: [visit.day], title, detail })
    }
  }

  found + holidays.sorted_by(it => it.days[0])
}

pub fn is_all_clear(rows: [Row]) -> Bool {
  // Nobody is told that all is well while a date is undecided, or doesn't suit someone who attends.
  claim if result {
    every row in rows {
      row.timing is not :undecided
        and every cell in row.cells { cell.verdict is (none | some(:in_hours)) }
    }
  }

  rows.all(row => row.timing is not :undecided and (row.worst() else :in_hours) == :in_hours)
    and rows.any(row => row.worst() is not none)
}

// A title and a sentence for a date whose time the anchor's clock skips or repeats.
pub fn clock_choice(series: Series, anchor: Office, row: Row) -> (Text, Text)? {
  reading = series.target_on(row.day).reading
  resolution = anchor.clock.resolve(reading)
  if resolution is :once(_) or row.timing is :called_off { return none }

  time = words.time_text(reading.minute())
  happens = if resolution is :skipped(_, _) { "is skipped" } else { "happens twice" }
  detail = match (row.timing, resolution) {
    (:at(instant), :repeated(earlier, _)) =>
      "You chose the {if instant == earlier { "first" } else { "second" }} one."
    (:at(instant), _) => "You chose {words.time_text(anchor.clock.read(instant).minute())} instead."
    else => "That meeting has no time anywhere else until you choose."
  }

  ("{time} {happens} in {anchor.name} on {words.day_text(reading.day())}", detail)
}

table phrase(verdict: Verdict) -> Str {
  :weekend => "onto the weekend"
  :night   => "into the night"
  :early   => "early"
  :late    => "late"
  else     => ""
}

fn describe(trouble: Trouble, held: Int, office: Office, anchor: Office) -> Finding {
  first = trouble.visits[0]
  count = trouble.visits.size
  how_many = if count == held { "Every meeting" } else { "{count} of {held} meetings" }
  var detail = "{how_many}, at {year_words.times_text(trouble.visits)}"
  if not trouble.stretches.is_empty() {
    detail.add(", {words.and_list(trouble.stretches.map(year_words.stretch_text))}")
  }

  detail.add(".")
  in_anchor = anchor.clock.read(first.instant).day()
  if trouble.verdict == :weekend and first.start.day() != in_anchor {
    (here, there) = (calendar.weekday_of(in_anchor), calendar.weekday_of(first.start.day()))
    detail.add(" {here.label} in {anchor.name} is {there.label} there.")
  }

  for cause in trouble.causes { detail.add(" {words.jump_text(cause.office, cause.jump)}.") }

  title = if trouble.is_drift {
    "Drifts {phrase(trouble.verdict)} in {office.name}"
  } else {
    "{trouble.verdict.label} in {office.name}"
  }

  Finding { verdict: trouble.verdict, days: trouble.visits.map(it => it.day), title, detail }
}
