// Holding some dates apart from the series, and keeping them so when the series changes.
part of series

// Whether the meeting that's planned for `day` may be moved to that date in the anchor city.
pub fn Series.has_room(self, day: Day, landing: Day) -> Bool {
  // It neither reaches nor passes another meeting's planned date.
  claim result
    == every other in min(day, landing)..=max(day, landing) { other == day or not @meets_on(other) }

  @previous_day(day - 1) < landing < @next_day(day + 1)
}

// A meeting that was called off is held again.
pub fn Series.set_move(edit self, day: Day, move: Move) {
  claim @moves.get(day) == move
  claim changes_only(old self, self, [day])

  if @is_off(day) { @set_called_off(day, false) }
  @moves[day] = move
}

pub fn Series.put_back(edit self, days: [Day]) {
  claim every day in days { not @moves.has(day) }
  claim changes_only(old self, self, days) and identical(@called_off, old @called_off)

  @moves.retain((day, _) => not days.has(day))
}

// The planned date of a moved meeting that's waiting for a choice, in any year.
pub fn Series.undecided_move(self, clock: Clock) -> Day? {
  claim (result is none) == every _, move in @moves { move.to.timing(clock) is :at(_) }

  for day, move in @moves {
    if move.to.timing(clock) is :undecided { return day }
  }

  none
}

// How many days each planned date shifts, to the nearest that `changed` could meet on.
pub fn Series.shift_to(self, changed: Series) -> Int {
  claim -3 <= result <= 3 and (@day + result - changed.day) % 7 == 0

  changed.nearest_weekday(@day) - @day
}

// Each moved meeting is just as it was, in place of the date within three days of its planned one
// if there is one, and of no other date.
pub spec fn carries_moves(before: Series, after: Series) -> Bool {
  every day: SavedDay {
    if after.meets_on(day) returns meets {
      after.moves.get(day)
        == if meets { before.moves.get(day - before.shift_to(after)) } else { none }
    }
  }
}

// Every change to a series' dates ends with this.
fn Series.carry_moves(edit self, before: Series) {
  claim carries_moves(before, self) and identical(self, Series { ..old self, moves: @moves })

  shift = before.shift_to(self)
  var carried = Map<Day, Move>()
  for day, move in before.moves {
    invariant every near: SavedDay {
      if @meets_on(near) returns meets {
        carried.get(near)
          == if meets and not _rest.has(near - shift) {
            before.moves.get(near - shift)
          } else {
            none
          }
      }
    }

    if @meets_on(day + shift) { carried[day + shift] = move }
  }

  @moves = carried
}

// The moves that have no date to replace in `changed`.
pub fn Series.dropped_by(self, changed: Series) -> List<Move> {
  spec shift = @shift_to(changed)

  claim every day, move in @moves { changed.meets_on(day + shift) or result.has(move) }

  @moves.filter((day, _) => not changed.meets_on(day + @shift_to(changed))).values()
}

// Whether `changed` has just the same moved meetings, each within three days of its planned date.
pub fn Series.has_same_moves(self, changed: Series) -> Bool {
  claim result == same_moves(self, changed)

  changed.moves.size == @moves.size
    and @moves.all((day, move) => changed.moves.get(day + @shift_to(changed)) == move)
}

pub spec fn same_moves(before: Series, after: Series) -> Bool {
  after.moves.size == before.moves.size
    and every day, move in before.moves { after.moves.get(day + before.shift_to(after)) == move }
}
