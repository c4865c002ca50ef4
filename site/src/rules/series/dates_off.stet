// The dates on which a series' meeting isn't held.
part of series

// A moved meeting is held, even if a change to the series has put it on a date with a call-off.
pub fn Series.is_off(self, day: Day) -> Bool { @called_off.has(day) and not @moves.has(day) }

// Calling a date off forgets its move.
pub fn Series.set_called_off(edit self, day: Day, is_off: Bool) {
  claim @called_off.has(day) == is_off
  claim @moves.get(day) == if is_off { none } else { (old @moves).get(day) }
  claim changes_only(old self, self, [day])

  @called_off.retain(other => other != day)
  if is_off {
    @called_off.push(day)
    @moves.swap_remove(day)
  }
}

pub fn Series.call_off(edit self, days: [Day]) {
  claim every day in days { @is_off(day) }
  claim changes_only(old self, self, days)

  for day in days { @set_called_off(day, true) }
}

// Whether a call-off on `day` stops a meeting now, but would have none to stop in `changed`. A new
// anchor does that to none, since it keeps every meeting and only renames their dates.
pub fn Series.lapses_in(self, changed: Series, day: Day) -> Bool {
  @is_off(day) and @meets_on(day) and changed.anchor == @anchor and not changed.meets_on(day)
}

pub fn Series.with_call_offs(take self, days: List<Day>) -> Series {
  Series { ..self, called_off: days }
}
