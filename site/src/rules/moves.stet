// Moves some of a series' meetings, and leaves the series as it is.
import ./calendar { Day }
import ./choice { Pick, Target }
import ./clock { Clock, Reading }
import ./office { Length }
import ./series { Move, Series }
import ./words

// Why nothing was moved: the meeting that's planned for `day` would have landed on that date.
pub data NoRoom { day: Day, landing: Day }

pub fn NoRoom.explain(self, plan: Series, anchor: Str) -> Text {
  (before, after) = (plan.previous_day(@day - 1), plan.next_day(@day + 1))
  "The meeting planned for {words.day_text(@day)} would be on {words.full_day_text(@landing)} in {anchor}. It has to stay after {words.day_text(before)} and before {words.day_text(after)} there, which are the series' dates on either side."
}

// The anchor's time for one that's typed on some office's clock. It's none if the time needs a
// pick, and none is given.
pub fn typed_target(anchor: Clock, typed_on: Clock, typed: Reading, pick: Pick?) -> Target? {
  spec resolution = typed_on.resolve(typed)

  claim (result is none) == (resolution is not :once(_) and pick is none)

  // The column that was typed in shows what was typed, or else the time that was picked instead.
  claim if result is some(target) {
    target.timing(anchor) is :at(instant) and choice.shows_typed(typed_on, instant, typed, pick)
  }

  // A time that's skipped on the first date of a run is still the one for the others.
  if typed_on == anchor and anchor.resolve(typed) is :skipped(_, _) {
    return Target.chosen(typed, anchor, try pick)
  }

  Target.at(try choice.settle(typed_on.resolve(typed), pick), anchor)
}

// Those of the picked dates that a move applies to. One that's off stays off, unless it's alone.
pub fn movable(plan: Series, picked: [Day]) -> List<Day> {
  picked.filter(day => picked.size == 1 or not plan.is_off(day))
}

// Where a meeting goes when the one that's planned for `first` goes to `to`.
pub fn landing(plan: Series, day: Day, first: Day, to: Reading) -> Reading {
  claim result.minute() == to.minute()
  claim result.day() - plan.target_on(day).reading.day()
    == to.day() - plan.target_on(first).reading.day()

  shift = to.day() - plan.target_on(first).reading.day()
  Reading(plan.target_on(day).reading.day() + shift, to.minute())
}

// Moves the first of `days` to `to`, and the others along with it. Without a `length`, each keeps
// the one that it has.
pub fn move_dates(plan: Series, days: [Day], to: Target, length: Length? = none) -> Series {
  claim fails == any day in days {
    not plan.has_room(day, landing(plan, day, days[0], to.reading).day())
  }

  claim if succeeds {
    every day in days {
      result.moves.get(day) is some(move)
        and move.to.reading == landing(plan, day, days[0], to.reading)
        and if day == days[0] { move.to == to }
    }
  }

  claim if succeeds {
    every day in days {
      result.moves.get(day) is some(move)
        and move.length == if length is none { plan.moves.get(day)?.length } else { length }
    }
  }

  claim if succeeds { series.changes_only(plan, result, days) }

  var moved = plan
  run = free_run(plan)
  for at, day in days {
    invariant every done in days[..at] {
      moved.moves.get(done) is some(move)
        and move.to.reading == landing(plan, done, days[0], to.reading)
        and if done == days[0] { move.to == to }
    }

    invariant every done in days[..at] {
      moved.moves.get(done) is some(move)
        and move.length == if length is none { plan.moves.get(done)?.length } else { length }
    }

    reading = landing(plan, day, days[0], to.reading)
    if not plan.has_room(day, reading.day()) { fail NoRoom { day, landing: reading.day() } }

    // A choice that was made for another time doesn't count for this one.
    target = if day == days[0] { to } else { Target { ..plan.target_on(day), reading } }
    own = if length is none { plan.moves.get(day)?.length } else { length }
    moved.set_move(day, Move { to: target, run, length: own })
  }

  moved
}

// Moving some meetings, putting them back or calling them off changes no other meeting.
pub proof fn leaves_the_others(
  before: Series,
  after: Series,
  days: [Day],
  other: Day,
  clock: Clock,
) {
  require series.changes_only(before, after, days) and not days.has(other)

  claim if before.meets_on(other) returns was and after.meets_on(other) returns now { now == was }
  claim if before.timing_on(other, clock) returns was
      and after.timing_on(other, clock) returns now {
    now == was
  }

  claim every usual: Length {
    after.length_on(other, usual) == before.length_on(other, usual)
  }
}

// The planned dates of the moved meetings that a change to the series has left with no room.
pub fn crowded(plan: Series) -> List<Day> {
  plan.moves.filter((day, move) => not plan.has_room(day, move.to.reading.day())).keys().sorted()
}

fn free_run(plan: Series) -> Int {
  taken = Set.of(plan.moves.map((_, move) => move.run))
  var run = 0
  while taken.has(run) { run += 1 }
  run
}

// The planned dates of a year's moved meetings, in order, with those of one run together.
pub fn runs_in(plan: Series, year: Int) -> List<List<Day>> {
  var runs = Map<Int, List<Day>>()
  for day in plan.days_in(year) {
    if plan.moves.get(day) is some(move) { runs.get_or_insert(move.run, []).push(day) }
  }

  runs.values()
}
