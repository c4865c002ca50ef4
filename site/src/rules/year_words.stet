// The short captions that sum up a year of one meeting, in its row and beside the reports'
// pictures.
import ./drift { Stretch, Visit }
import ./office { Office, Verdict }
import ./row { Row }
import ./words

// Sums up the year in a few words.
pub fn outlook(rows: [Row]) -> Text {
  undecided = rows.count(it => it.timing is :undecided)
  if undecided > 0 {
    return "{undecided.with_noun("date needs", "dates need")} a choice"
  }

  held = rows.filter_map(it => it.worst())
  if held.is_empty() { return "Nobody meets" }
  suiting = held.count(it => it == :in_hours)
  if suiting == held.size {
    "All {held.size} suit everyone"
  } else {
    "{suiting} of {held.size} suit everyone"
  }
}

// The times and dates of an office's bands that are under an eighth of the year. On a phone, those
// have no room for a label in the year's picture.
pub fn short_bands(rows: [Row], office: Office) -> List<(Text, Text)> {
  var dates = Map<Text, List<Text>>()
  for band in drift.bands(rows, office) {
    if 8 * (band.until - band.from) >= rows.size { continue }

    stretch = Stretch { first: band.start.day(), last: band.last }
    dates.get_or_insert(words.reading_text(band.start), []).push(stretch_text(stretch))
  }

  dates.map((time, stretches) => (time, words.and_list(stretches)))
}

// Counts an office's awkward calls, as in "17 early, 18 late".
pub fn tally_text(visits: [Visit]) -> Text {
  [Verdict.early, :late, :night, :weekend]
    .filter_map(verdict => {
      count = visits.count(it => it.verdict == verdict)
      if count == 0 { none } else { "{count} {verdict.name}" }
    })
    .join(", ")
}

pub fn times_text(visits: [Visit]) -> Text { words.readings_text(visits.map(it => it.start)) }

pub fn stretch_text(stretch: Stretch) -> Text {
  if stretch.first == stretch.last { return "on {words.date_text(stretch.first)}" }
  "from {words.date_text(stretch.first)} to {words.date_text(stretch.last)}"
}
