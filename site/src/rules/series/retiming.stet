// Giving the whole series another time, repeat or rotation.
part of series

// What a new time that takes the meeting on `from` to `day` has to leave alone. That includes the
// other dates' choices, each of which counts for as long as its question is still asked.
pub spec fn keeps_its_pattern(before: Series, after: Series, from: Day, day: Day) -> Bool {
  meets_as_often(before, after, day)
    and (every i in 1..after.turns.size {
      after.turns[i] == before.turns[(before.turn_on(from) + i) % before.turns.size]
    })
    and every other: Day {
      after.called_off.has(other) == (other != day and before.called_off.has(other))
        and (other == day or after.choices.get(other) == before.choices.get(other))
    }
}

// A monthly series only takes another week of the month if `day` isn't in its own.
pub spec fn meets_as_often(before: Series, after: Series, day: Day) -> Bool {
  after.turns.size == before.turns.size and match before.repeat {
    :monthly(week) if not week.holds(day) => after.repeat is :monthly(_)
    else => after.repeat == before.repeat
  }
}

// Gives the whole series a new weekday and time, so that its meeting on `from` is at `to` in the
// anchor city. Any other turns keep their times and their order.
pub fn Series.retime(edit self, from: Day, to: Reading) {
  claim @meets_on(to.day()) and @reading_on(to.day()) == to
  claim identical(@choices, old @choices) and not @called_off.has(to.day())
  claim @anchor == old @anchor and keeps_its_pattern(old self, self, from, to.day())
  claim carries_moves(old self, self)

  before = copy self
  day = to.day()
  @turns = [to.minute()] + @turns_from(from)[1..]
  @day = day
  if @repeat is :monthly(week) and not week.holds(day) { @repeat = :monthly(calendar.week_of(day)) }

  @called_off.retain(other => other != day)
  @carry_moves(before)
}

// The same, so that the meeting on `from` is at exactly this instant, even if the anchor's clock
// shows that time twice.
pub fn Series.retime_to_instant(edit self, from: Day, to: Instant, clock: Clock) {
  claim @day == clock.read(to).day() and @meets_on(@day)
  claim @planned_timing_on(@day, clock) == :at(to) and carries_moves(old self, self)
  claim @anchor == old @anchor and keeps_its_pattern(old self, self, from, clock.read(to).day())

  target = Target.at(to, clock)
  @retime(from, target.reading)
  if target.choice is some(made) { @choose(target.reading, clock, made.pick) }
}

// Every other week is counted from the meeting that's on `from`, and so are a rotation's turns.
pub fn Series.set_repeat(edit self, from: Day, repeat: Repeat) {
  // That meeting keeps its time, even if it isn't a rotation's first turn.
  claim @reading_on(from) == (old self).reading_on(from)
  claim if repeat is not :monthly(_) { @meets_on(from) }
  claim identical(self, Series { ..old self, repeat, day: @day, turns: @turns, moves: @moves })
  claim @day == from and carries_moves(old self, self)
  claim @turns.size == old @turns.size and every i in 0..@turns.size {
    @turns[i] == (old @turns)[((old self).turn_on(from) + i) % @turns.size]
  }

  before = copy self
  @turns = @turns_from(from)
  @day = from
  @repeat = repeat
  @carry_moves(before)
}

// Every date takes the time of the meeting that's on `kept`.
pub fn Series.end_rotation(edit self, kept: Day) {
  claim @turns == [(old self).reading_on(kept).minute()]
  claim identical(self, Series { ..old self, turns: @turns })

  @turns = [@reading_on(kept).minute()]
}

// The same series at other times, the first of which it takes on `day`.
pub fn Series.rescheduled(self, day: SavedDay, turns: Turns) -> Series {
  claim identical(result, Series { ..self, day, turns, moves: result.moves })
  claim carries_moves(self, result)

  var plan = Series { ..self, day, turns }
  plan.carry_moves(self)
  plan
}

pub fn Series.with_turns(self, turns: Turns) -> Series { Series { ..self, turns } }
