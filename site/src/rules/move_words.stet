// Says where a moved meeting was planned, and where it is now.
import ./calendar { Day }
import ./clock { Reading }
import ./office { Office }
import ./series { Series }
import ./words

// A moved meeting's planned date, or its planned time if it's still on that date.
pub fn moved_mark(series: Series, anchor: Office, day: Day) -> Text {
  if start_in_anchor(series, anchor, day).day() != day { return "Moved from {words.day_text(day)}" }
  "Moved from {words.time_text(series.reading_on(day).minute())} in {anchor.name}"
}

// Says where the meetings that are planned for `days` have been moved to.
pub fn run_text(series: Series, anchor: Office, days: [Day]) -> Text {
  starts = days.map(day => start_in_anchor(series, anchor, day))
  place = "in {anchor.name}{lengths_text(series, days)}"
  if days.size == 1 {
    return "The meeting planned for {words.day_text(days[0])} is now on {words.dated_text(starts[0])} {place}."
  }

  "{days.size} meetings, planned for {words.dates_text(series, days)}, are now at {words.readings_text(starts)} {place}."
}

// What the anchor's cell shows for the meeting that's planned for `day`.
fn start_in_anchor(series: Series, anchor: Office, day: Day) -> Reading {
  match series.timing_on(day, anchor.clock) {
    :at(instant) => anchor.clock.read(instant)
    else => series.target_on(day).reading
  }
}

// The lengths that those meetings have of their own, which the series' Length doesn't show.
fn lengths_text(series: Series, days: [Day]) -> Text {
  own = days.filter_map(day => (try series.moves.get(day)).length)
  if own.is_empty() { return "" }
  lengths = words.listed(Set.of(own).keys().map(it => words.length_text(it)), "or")
  if own.size == days.size { ", for {lengths}" } else { ", {own.size} of them for {lengths}" }
}
