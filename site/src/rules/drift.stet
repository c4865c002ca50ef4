// Looks through a year of rows for when a series doesn't suit an office, and for what moved it.
import ./calendar { Day }
import ./clock { Instant, Jump, Reading }
import ./office { Office, Verdict }
import ./row { Row }

// A meeting that's held, as one attending office sees it. `day` is its date in the anchor city.
pub data Visit { day: Day, instant: Instant, start: Reading, verdict: Verdict }

// The first and last of some meetings in a row, by the office's own dates.
pub data Stretch { first: Day, last: Day }

pub data Cause { office: Text, jump: Jump }

// All of an office's meetings that have one awkward verdict. If the series only drifts into that
// for part of the year, `stretches` says when, and `causes` has the clock changes that first do it.
pub data Trouble {
  verdict: Verdict,
  visits: List<Visit>,
  stretches: List<Stretch>,
  causes: List<Cause>,
}

pub fn visits(rows: [Row], office: Office) -> List<Visit> {
  rows.filter_map(row => {
    :at(instant) = row.timing else return none
    cell = try row.cell(office.id)
    Visit { day: row.day, instant, start: cell.start, verdict: try cell.verdict }
  })
}

// Holidays aren't troubles, since each is a matter of one date. Nor does one interrupt a stretch.
pub fn troubles(all_visits: [Visit], office: Office, anchor: Office) -> List<Trouble> {
  // No awkward meeting goes unreported.
  claim every visit in all_visits {
    visit.verdict is (:in_hours | :holiday) or result.any(it => it.verdict == visit.verdict)
  }

  // A trouble has just the meetings with its verdict, and isn't made up.
  claim every trouble in result {
    trouble.verdict is not (:in_hours | :holiday)
      and not trouble.visits.is_empty()
      and trouble.visits == all_visits.filter(it => it.verdict == trouble.verdict)
  }

  usual = all_visits.filter(it => it.verdict != :holiday)
  clocks: List<Office> = if office.id == anchor.id { [office] } else { [anchor, office] }
  var found = List<Trouble>()
  for verdict in [Verdict.weekend, :night, :early, :late] {
    matching = all_visits.filter(it => it.verdict == verdict)
    if matching.is_empty() { continue }

    found.push(Trouble {
      verdict,
      stretches: if matching.size < usual.size { stretches(usual, verdict) } else { [] },
      causes: causes(usual, verdict, clocks),
      visits: matching,
    })
  }

  found
}

fn stretches(usual: [Visit], verdict: Verdict) -> List<Stretch> {
  var found = List<Stretch>()
  for i, visit in usual {
    if visit.verdict != verdict { continue }

    day = visit.start.day()
    if i > 0 and usual[i - 1].verdict == verdict {
      found[found.size - 1].last = day
    } else {
      found.push(Stretch { first: day, last: day })
    }
  }

  found
}

fn causes(usual: [Visit], verdict: Verdict, offices: [Office]) -> List<Cause> {
  for i in 1..usual.size {
    (before, after) = (usual[i - 1], usual[i])
    if before.verdict == verdict or after.verdict != verdict { continue }

    return offices.flat_map(
      office => office.clock.jumps(calendar.year_of(after.day))
        .filter(jump => before.instant.minutes < jump.instant.minutes <= after.instant.minutes)
        .map(jump => Cause { office: office.name, jump })
    )
  }

  []
}

// Meetings in a row that an office has at one weekday and time. `from` and `until` are positions
// among the year's rows, and `until` is just past the end.
pub data Band { from: Int, until: Int, start: Reading }

pub fn bands(rows: [Row], office: Office) -> List<Band> {
  var found = List<Band>()
  for i, row in rows {
    start = (row.cell(office.id) else continue).start
    if found.last() is some(band)
        and (start.minutes - band.start.minutes) % (7 * calendar.minutes_per_day) == 0 {
      found[found.size - 1].until = i + 1
    } else {
      found.push(Band { from: i, until: i + 1, start })
    }
  }

  found
}
