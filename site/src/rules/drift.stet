// Looks through a year of rows for when a series doesn't suit an office, and for what moved it.
import ./calendar { Day }
import ./clock { Instant, Jump, Reading }
import ./office { Office, Verdict }
import ./row { Row }

// A meeting that's held, as one attending office sees it. `day` is its planned date in the anchor
// city.
pub data Visit { day: Day, instant: Instant, start: Reading, verdict: Verdict, is_moved: Bool }

// The first and last of some meetings in a row, by the office's own dates.
pub data Stretch { first: Day, last: Day }

pub data Cause { office: Text, jump: Jump }

// An office's meetings that have one awkward verdict. If that's for part of the year, `stretches`
// says when. If the series drifts into it, `causes` has the clock changes that first do it.
pub data Trouble {
  verdict: Verdict,
  visits: List<Visit>,
  stretches: List<Stretch> = [],
  is_drift: Bool = false,
  causes: List<Cause> = [],
}

pub fn visits(rows: [Row], office: Office) -> List<Visit> {
  rows.filter_map(row => {
    :at(instant) = row.timing else return none
    cell = try row.cell(office.id)
    Visit {
      day: row.day,
      instant,
      start: cell.start,
      verdict: try cell.verdict,
      is_moved: row.is_moved,
    }
  })
}

// Holidays aren't troubles, since each is a matter of one date. A rotation leaves working hours by
// design, so it has no drift to explain.
pub fn troubles(
  all_visits: [Visit],
  office: Office,
  anchor: Office,
  is_rotation: Bool = false,
) -> List<Trouble> {
  // No awkward meeting goes unreported.
  claim every visit in all_visits {
    visit.verdict is (:in_hours | :holiday)
      or result.any(it => it.verdict == visit.verdict and it.visits.has(visit))
  }

  claim every trouble in result {
    trouble.verdict is not (:in_hours | :holiday) and is_sound(trouble, all_visits)
  }

  // No clock is blamed for what a move did, or for what over three quarters of the meetings have.
  claim every trouble in result {
    if trouble.is_drift or not trouble.causes.is_empty() {
      trouble.visits.all(it => not it.is_moved)
        and 4 * all_visits.count(it => it.verdict == trouble.verdict) <= 3 * all_visits.size
    }
  }

  clocks: List<Office> = if office.id == anchor.id { [office] } else { [anchor, office] }
  [Verdict.weekend, :night, :early, :late].flat_map(
    verdict => troubles_with(verdict, all_visits, clocks, is_rotation)
  )
}

// A trouble has just the meetings with its verdict, and isn't made up. Those that were moved may be
// apart from the rest.
spec fn is_sound(trouble: Trouble, all_visits: [Visit]) -> Bool {
  matching = all_visits.filter(it => it.verdict == trouble.verdict)
  not trouble.visits.is_empty()
    and (trouble.visits == matching
      or (trouble.is_drift and trouble.visits == matching.filter(it => not it.is_moved))
      or (not trouble.is_drift and trouble.visits == matching.filter(it => it.is_moved)))
}

fn troubles_with(
  verdict: Verdict,
  all_visits: [Visit],
  clocks: [Office],
  is_rotation: Bool,
) -> List<Trouble> {
  claim every visit in all_visits {
    visit.verdict != verdict or result.any(it => it.visits.has(visit))
  }

  claim every trouble in result { trouble.verdict == verdict and is_sound(trouble, all_visits) }

  matching = all_visits.filter(it => it.verdict == verdict)
  if matching.is_empty() { return [] }
  if is_rotation { return [Trouble { verdict, visits: matching }] }

  usual = all_visits.filter(it => it.verdict != :holiday)
  unmoved = all_visits.filter(it => not it.is_moved)
  (drifted, moved) = (matching.filter(it => not it.is_moved), matching.filter(it => it.is_moved))
  if drifted.is_empty()
      or not is_occasional(verdict, all_visits)
      or not is_occasional(verdict, unmoved) {
    dates = if matching.size < usual.size { stretches(usual, matching) } else { [] }
    return [Trouble { verdict, visits: matching, stretches: dates }]
  }

  drift = Trouble {
    verdict,
    visits: drifted,
    stretches: stretches(usual, drifted),
    is_drift: true,
    causes: causes(usual.filter(it => not it.is_moved), verdict, clocks),
  }

  if moved.is_empty() { return [drift] }
  [drift, Trouble { verdict, visits: moved, stretches: stretches(usual, moved) }]
}

// Whether at most three quarters of the meetings have that verdict, and some other isn't a holiday.
fn is_occasional(verdict: Verdict, all_visits: [Visit]) -> Bool {
  count = all_visits.count(it => it.verdict == verdict)
  count < all_visits.count(it => it.verdict != :holiday) and 4 * count <= 3 * all_visits.size
}

// `usual` has no holidays, so they don't interrupt a stretch. Moves can put two dates out of order.
fn stretches(usual: [Visit], troubled: [Visit]) -> List<Stretch> {
  var found = List<Stretch>()
  for i, visit in usual {
    if not troubled.has(visit) { continue }

    day = visit.start.day()
    if i > 0 and troubled.has(usual[i - 1]) {
      edit stretch = found[found.size - 1]
      stretch = Stretch { first: min(stretch.first, day), last: max(stretch.last, day) }
    } else {
      found.push(Stretch { first: day, last: day })
    }
  }

  found
}

fn causes(usual: [Visit], verdict: Verdict, offices: [Office]) -> List<Cause> {
  for i in 1..usual.size {
    (before, after) = (usual[i - 1], usual[i])
    if before.verdict == verdict or after.verdict != verdict { continue }

    return offices.flat_map(
      office => office.clock.jumps(calendar.year_of(after.day))
        .filter(jump => before.instant.minutes < jump.instant.minutes <= after.instant.minutes)
        .map(jump => Cause { office: office.name, jump })
    )
  }

  []
}

// Meetings in a row that an office has at one weekday and time. `from` and `until` are positions
// among the year's rows, and `until` is just past the end. `last` is the office's date for the
// last.
pub data Band { from: Int, until: Int, start: Reading, last: Day }

pub fn bands(rows: [Row], office: Office) -> List<Band> {
  var found = List<Band>()
  for i, row in rows {
    start = (row.cell(office.id) else continue).start
    if found.last() is some(band)
        and (start.minutes - band.start.minutes) % (7 * calendar.minutes_per_day) == 0 {
      found[found.size - 1] = Band { ..band, until: i + 1, last: start.day() }
    } else {
      found.push(Band { from: i, until: i + 1, start, last: start.day() })
    }
  }

  found
}
