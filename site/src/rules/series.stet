// When a meeting recurs. A series is kept as dates and times in its anchor city, and never as
// instants, so nothing that another city's clock does can shift it there.
import json { Json }
import time
import ./calendar { Day, Minute, SavedDay, Week, Weekday }
import ./choice { Choice, Pick, Target, Timing }
import ./clock { Clock, Instant, Reading }
import ./office { Length, Office, OfficeId }

part series/recurrence
part series/timing
part series/moved_dates
part series/dates_off
part series/retiming
part series/anchoring

pub const max_turns = 4

pub type Repeat = weekly | fortnightly | monthly(Week)

// The times of day that a series takes in turn. Unless it's a rotation, there's just one.
pub type Turns = List<Minute> where 1 <= it.size <= max_turns

// A meeting that's held apart from its series' time. Those that were moved together share a `run`.
// It lasts as long as the series' other meetings, unless it has a `length` of its own.
pub data Move { to: Target, run: Int, length: Length? = none }

// `day` is any one date of the series, on which it takes the first of its turns. It runs through
// every year, before that date as well as after. `choices` has those made so far, by date. A moved
// meeting is still known by its planned date, which is its key in `moves`.
//
// Only this file and its parts can change a series, so no handler can get round their claims.
pub type Series {
  pub readonly anchor: OfficeId,
  pub readonly day: SavedDay,
  pub readonly turns: Turns,
  pub readonly repeat: Repeat = :weekly,
  pub readonly choices: Map<Day, Choice> = Map(),
  pub readonly called_off: List<Day> = [],
  pub readonly moves: Map<Day, Move> = Map(),
}

pub Repeat is Json
pub Move is Json
pub Series is Json { removed = ["picks"] }

// A new series meets every week.
pub fn Series.new(anchor: OfficeId, first: Reading) -> Series {
  Series { anchor, day: first.day(), turns: [first.minute()] }
}

// The series' own times are as they were, and so is every meeting but those planned for `days`.
pub spec fn changes_only(before: Series, after: Series, days: [Day]) -> Bool {
  identical(after, Series { ..before, called_off: after.called_off, moves: after.moves })
    and every other: Day {
      days.has(other)
        or (after.called_off.has(other) == before.called_off.has(other)
          and after.moves.get(other) == before.moves.get(other))
    }
}
