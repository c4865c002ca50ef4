// When each date's meeting begins and how long it lasts, given any choice, move or call-off.
part of series

pub data Call { timing: Timing, length: Length }

fn Series.planned_on(self, day: Day) -> Target {
  Target { reading: @reading_on(day), choice: @choices.get(day) }
}

// Where that date's meeting has been moved to, or else its planned time.
pub fn Series.target_on(self, day: Day) -> Target {
  if @moves.get(day) is some(move) { move.to } else { @planned_on(day) }
}

pub fn Series.pick_on(self, day: Day, clock: Clock) -> Pick? { @target_on(day).pick(clock) }

// What would become of that date if its meeting weren't moved.
pub fn Series.planned_timing_on(self, day: Day, clock: Clock) -> Timing {
  spec planned = Target { reading: @reading_on(day), choice: @choices.get(day) }

  claim (result is :called_off) == @called_off.has(day)
  claim result is :called_off or result == planned.timing(clock)

  if @called_off.has(day) { :called_off } else { @planned_on(day).timing(clock) }
}

pub fn Series.timing_on(self, day: Day, clock: Clock) -> Timing {
  // A moved meeting goes by its own time alone, and every other by the series'.
  claim if @moves.get(day) is some(move) { result == move.to.timing(clock) }
  claim if not @moves.has(day) { result == @planned_timing_on(day, clock) }

  move = @moves.get(day) else return @planned_timing_on(day, clock)
  move.to.timing(clock)
}

// How long that date's meeting lasts, given how long the series' meetings usually do.
pub fn Series.length_on(self, day: Day, usual: Length) -> Length {
  claim if @moves.get(day) is some(move) and move.length is some(own) {
    result == own
  } else {
    result == usual
  }

  (@moves.get(day) else return usual).length else usual
}

pub fn Series.has_own_lengths(self) -> Bool { @moves.any((_, move) => move.length is not none) }

pub fn Series.calls_in(self, year: Int, clock: Clock, usual: Length) -> List<Call> {
  spec days = @days_in(year)

  claim result.size == days.size and every i, day in days {
    result[i].timing == @timing_on(day, clock) and result[i].length == @length_on(day, usual)
  }

  @days_in(year).map(day => Call { timing: @timing_on(day, clock), length: @length_on(day, usual) })
}

// Answers the question that `clock` asks about a planned time. It does nothing if there's no such
// question, as when another tab has retimed the series meanwhile.
pub fn Series.choose(edit self, planned: Reading, clock: Clock, pick: Pick) {
  spec day = planned.day()
  spec offered = clock.resolve(planned)

  claim if (old self).reading_on(day) == planned and offered is not :once(_) {
    @choices.get(day) == Choice { planned, offered, pick }
  } else {
    identical(self, old self)
  }

  claim identical(self, Series { ..old self, choices: @choices })
  claim every other: Day {
    other == day or @choices.get(other) == (old @choices).get(other)
  }

  if @reading_on(planned.day()) != planned or clock.resolve(planned) is :once(_) { return }
  @choices[planned.day()] = Choice { planned, offered: clock.resolve(planned), pick }
}

// The same for a meeting that has been moved to that reading.
pub fn Series.choose_for_move(edit self, day: Day, reading: Reading, clock: Clock, pick: Pick) {
  claim @moves.get(day) == match (old @moves).get(day) {
    some(move) if move.to.reading == reading =>
      some(Move { ..move, to: Target.chosen(reading, clock, pick) })
    else => (old @moves).get(day)
  }

  claim changes_only(old self, self, [day])

  if edit @moves.get(day) is some(move) and move.to.reading == reading {
    move.to = Target.chosen(reading, clock, pick)
  }
}
