// Having a series keep another office's time.
part of series

// Why a monthly series is refused an anchor: the meeting is on this other date there.
pub data OtherDate { day: Day }

// As `carries_moves`, but each has the instant that it had, on the new anchor's clock.
pub spec fn keeps_instants(before: Series, clock: Clock, after: Series, to: Clock) -> Bool {
  every day: SavedDay {
    if after.meets_on(day) returns meets {
      is_same_meeting(
        if meets { before.moves.get(day - before.shift_to(after)) } else { none },
        clock,
        after.moves.get(day),
        to,
      )
    }
  }
}

spec fn is_same_meeting(before: Move?, clock: Clock, after: Move?, to: Clock) -> Bool {
  match (before, after) {
    (some(move), some(kept)) => kept.run == move.run
      and kept.length == move.length
      and if move.to.timing(clock) returns was and kept.to.timing(to) returns now { now == was }
    else => before is none and after is none
  }
}

// Has the series keep another office's time in place of `clock`'s, given that the meeting on `from`
// is planned for `instant`.
pub fn Series.set_anchor(edit self, from: Day, instant: Instant, clock: Clock, to: Office) {
  require @undecided_move(clock) is none

  // No monthly repeat has a date such as the day before the first Monday.
  claim fails == (old @repeat is :monthly(_) and to.clock.read(instant).day() != from)
  claim if fails { identical(self, old self) }

  claim if succeeds {
    @anchor == to.id and @meets_on(@day) and @planned_timing_on(@day, to.clock) == :at(instant)
  }

  claim if succeeds { keeps_instants(old self, clock, self, to.clock) }

  claim if succeeds { meets_as_often(old self, self, @day) }

  // A monthly series keeps its weekday and its week of the month.
  claim if old @repeat is :monthly(_) and (old self).meets_on(from) {
    @weekday() == (old self).weekday() and @repeat == old @repeat
  }

  // A date that was called off is still off, under the name that the new anchor has for it.
  claim if succeeds {
    every off in old @called_off { off == from or @called_off.has(off + (@day - from)) }
  }

  claim if succeeds {
    every off in @called_off { (old @called_off).has(off - (@day - from)) }
  }

  days_ahead = to.clock.read(instant).day() - from
  if @repeat is :monthly(_) and days_ahead != 0 { fail OtherDate { day: from + days_ahead } }

  @anchor = to.id
  @called_off = @called_off.map(it => it + days_ahead)

  // Each call-off has taken the new anchor's name for its date.
  prove every off in old @called_off { @called_off.has(off + days_ahead) }
  @moves = on_another_clock(@moves, clock, to.clock)
  @retime_to_instant(from, instant, to.clock)

  // So has the series' own date, by as many days.
  prove @day == from + days_ahead
}

fn on_another_clock(moves: Map<Day, Move>, clock: Clock, to: Clock) -> Map<Day, Move> {
  claim every day: Day { is_same_meeting(moves.get(day), clock, result.get(day), to) }

  var kept = Map<Day, Move>()
  for day, move in moves {
    :at(instant) = move.to.timing(clock) else panic("a moved meeting is waiting for a choice")
    kept[day] = Move { ..move, to: Target.at(instant, to) }
  }

  kept
}
