// Looks for the times, on the anchor's half hours, that leave the worst-off office the least
// strain.
import ./board { Board, Meeting }
import ./calendar { Minute, minutes_per_day }
import ./fairness
import ./series { Series, max_turns, same_moves }
import ./clock

const step = 30

// Turns that are closer than this would hurt the same offices, and be a rotation only in name.
const least_gap = 3 * 60

// A time, and each attending office's strain if it were used for the whole year.
data Slot { minute: Minute, strains: List<Int> }

// `score` is the worst-off office's strain and then everyone's together, so less is better.
data Mix { minutes: List<Minute>, score: (Int, Int) }

// Whether `plan` is `series` at other times. On its own weekday it keeps its very dates, so a
// fortnightly series can't slip into the other weeks. Every moved meeting stays where it is.
pub spec fn only_retimes(series: Series, plan: Series) -> Bool {
  plan.anchor == series.anchor
    and plan.repeat == series.repeat
    and plan.called_off == series.called_off
    and plan.choices == series.choices
    and same_moves(series, plan)
    and if plan.weekday() == series.weekday() { series.meets_on(plan.day) }
}

// One series for each number of turns. If one time suits everyone, then it's the only plan.
pub fn best_plans(board: Board, meeting: Meeting, year: Int) -> List<Series> {
  claim every plan in result { only_retimes(meeting.series, plan) }

  plans =
    weekdays_to_try(board, meeting, year).map(plan => (plan, slots(board, meeting, plan, year)))
  var found = List<Series>()
  for count in 1..=max_turns {
    mixes = plans.filter_map(((plan, choices)) => (plan, try best_mix(choices, count)))
    (plan, mix) = mixes.first() else break

    // Changing the weekday has to be worth more than a few odd dates.
    (chosen, best) =
      mixes.first_where(((_, other)) => other.score.0 * 10 < mix.score.0 * 9) else (plan, mix)
    prove every pair in plans { only_retimes(meeting.series, pair.0) }
    prove only_retimes(meeting.series, chosen)
    best_plan = chosen.with_turns(best.minutes.sorted())
    found.push(best_plan)
    if suits_everyone(board, meeting, best_plan, year) { break }
  }

  found
}

// No time can mend the strain of a moved meeting, so those are left out.
fn suits_everyone(board: Board, meeting: Meeting, plan: Series, year: Int) -> Bool {
  var unmoved = copy plan
  unmoved.call_off(plan.days_in(year).filter(day => plan.moves.has(day)))
  fairness.ledger(board, meeting, unmoved, year).worst() == 0
}

// The series on its own weekday, and also on the nearest that's clearer of everyone's weekends and
// drops no move.
fn weekdays_to_try(board: Board, meeting: Meeting, year: Int) -> List<Series> {
  claim every plan in result { only_retimes(meeting.series, plan) }

  first = meeting.series.next_day(calendar.year_start(year))
  plans = [0, 1, -1, 2, -2, 3, -3]
    .map(shift => meeting.series.rescheduled(first + shift, meeting.series.turns))
    .filter(plan => meeting.series.has_same_moves(plan))
  clearest = plans.min_by(plan => weekend_clashes(board, meeting, plan.day)) else never
  if clearest.day == first { [clearest] } else { [plans[0], clearest] }
}

fn weekend_clashes(board: Board, meeting: Meeting, day: Int) -> Int {
  offset = board.anchor_of(meeting.series).clock.standard
  midnight = clock.Instant { minutes: day * minutes_per_day - offset }
  starts = List.filled_by(24, hour => midnight.plus(hour * 60))
  fairness.attendees(board, meeting)
    .sum(office => starts.count(start => office.is_weekend(office.span(start, meeting.length))))
}

// The times nearest to the present one come first, so that they win any tie. A time that would
// need a choice that year is left out.
fn slots(board: Board, meeting: Meeting, plan: Series, year: Int) -> List<Slot> {
  var found = List<Slot>()
  for minute in 0..minutes_per_day by step {
    ledger = fairness.ledger(board, meeting, plan.with_turns([minute]), year)
    if ledger.undecided == 0 {
      found.push(Slot { minute, strains: ledger.shares.map(it => it.strain) })
    }
  }

  found.sorted_by(slot => distance(slot.minute, meeting.series.turns[0]))
}

// How far apart two times are, the short way round the clock.
fn distance(a: Minute, b: Minute) -> Int { min((a - b).abs(), minutes_per_day - (a - b).abs()) }

fn best_mix(choices: [Slot], count: Int) -> Mix? {
  var best: Mix? = none, minutes = List<Minute>()
  nothing = List.filled((try choices.first()).strains.size, 0)
  extend(choices, count, edit minutes, nothing, edit best)
  best
}

// Tries every way to bring `minutes` up to `count` turns. Strain only grows, so it gives up on a
// mix as soon as that's no better than the best.
fn extend(
  choices: [Slot],
  count: Int,
  edit minutes: List<Minute>,
  strains: [Int],
  edit best: Mix?,
) {
  score = (strains.max() else 0, strains.sum())
  if best is some(leader) and leader.score <= score { return }
  if minutes.size == count {
    best = Mix { minutes, score }
    return
  }

  for i, slot in choices {
    if minutes.any(taken => distance(taken, slot.minute) < least_gap) { continue }

    added = List.filled_by(strains.size, office => strains[office] + slot.strains[office])
    minutes.push(slot.minute)
    extend(choices[i + 1..], count, edit minutes, added, edit best)
    _ = minutes.pop()
  }
}
