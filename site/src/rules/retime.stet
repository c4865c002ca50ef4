// What happens to a series when a time is typed under some office, or its anchor is changed.
import ./calendar { Day, SavedDay }
import ./choice { Pick }
import ./clock { Clock, Reading }
import ./entry { Context }
import ./office { Office }
import ./series { Series }

// A new series, anchored where its time is typed. It's none if the time needs a pick, and none is
// given.
pub fn start(office: Office, typed: Reading, pick: Pick?) -> Series? {
  spec resolution = office.clock.resolve(typed)

  claim (result is none) == (resolution is not :once(_) and pick is none)
  claim if result is some(plan) {
    plan.anchor == office.id
      and plan.repeat == :weekly
      and plan.day == typed.day()
      and plan.turns == [typed.minute()]
      and plan.called_off.is_empty()
  }

  // Its first date is at what was typed, or else at the time that was picked instead.
  claim if result is some(plan) {
    plan.timing_on(plan.day, office.clock) is :at(instant)
      and choice.shows_typed(office.clock, instant, typed, pick)
  }

  var plan = Series(office.id, typed)
  if office.clock.resolve(typed) is not :once(_) { plan.choose(typed, office.clock, try pick) }
  plan
}

// Gives the whole series the time at which its meeting on `day` has the clock `typed_on` show
// `typed`. The result's own `day` is that meeting's new date. It's none if the time needs a pick,
// and none is given.
pub fn retime(
  plan: Series,
  day: Day,
  anchor: Clock,
  typed_on: Clock,
  typed: Reading,
  pick: Pick?,
) -> Series? {
  spec resolution = typed_on.resolve(typed)

  claim (result is none) == (resolution is not :once(_) and pick is none)
  claim if result is some(retimed) {
    retimed.anchor == plan.anchor and retimed.meets_on(retimed.day)
  }

  // Retiming changes when a series meets, and not how often, its other turns or its dates off.
  claim if result is some(retimed) { series.keeps_its_pattern(plan, retimed, day, retimed.day) }

  // On the anchor's clock it's the typed time that the series keeps, and not one picked instead.
  claim if result is some(retimed) and typed_on == anchor {
    retimed.reading_on(retimed.day) == typed
  }

  claim if result is some(retimed) { series.carries_moves(plan, retimed) }

  // The column that was typed in shows what was typed, or else the time that was picked instead,
  // unless a moved meeting replaces that very date.
  claim if result is some(retimed) {
    retimed.planned_timing_on(retimed.day, anchor) is :at(instant)
      and choice.shows_typed(typed_on, instant, typed, pick)
  }

  instant = try choice.settle(typed_on.resolve(typed), pick)
  var retimed = plan
  if typed_on == anchor {
    // A time that's skipped on this one date is still the one to keep on all the others.
    retimed.retime(day, typed)
    if pick is some(made) { retimed.choose(typed, anchor, made) }
  } else {
    retimed.retime_to_instant(day, instant, anchor)
  }

  retimed
}

// Has the series keep another office's time from now on, going by what's planned for `day`. It's
// none if that or any moved meeting has no instant, and for a rotation, whose turns might not all
// fall on one weekday there. It fails for a monthly series whose meeting has another date there.
pub fn reanchor(plan: Series, day: Day, anchor: Clock, to: Office) -> Series? {
  claim fails
    == (plan.repeat is :monthly(_)
      and not plan.is_rotation()
      and plan.undecided_move(anchor) is none
      and plan.planned_timing_on(day, anchor) is :at(start)
      and to.clock.read(start).day() != day)
  claim if succeeds {
    (result is none)
      == (plan.is_rotation()
        or plan.undecided_move(anchor) is not none
        or plan.planned_timing_on(day, anchor) is not :at(_))
  }

  // The meeting that's on that date keeps its instant.
  claim if succeeds and result is some(anchored) {
    anchored.anchor == to.id
      and anchored.meets_on(anchored.day)
      and anchored.planned_timing_on(anchored.day, to.clock) == plan.planned_timing_on(day, anchor)
  }

  // So does any that has been moved.
  claim if succeeds and result is some(anchored) {
    series.keeps_instants(plan, anchor, anchored, to.clock)
  }

  // No other goes to another week. Each only gets the new anchor's name for its date.
  claim if succeeds and result is some(anchored) and plan.meets_on(day) {
    every other: SavedDay {
      anchored.meets_on(other + (anchored.day - day)) == plan.meets_on(other)
    }
  }

  // It meets as often, and the same meetings are called off, by their dates in the new anchor city.
  claim if succeeds and result is some(anchored) {
    series.meets_as_often(plan, anchored, anchored.day)
      and (every off in plan.called_off { anchored.called_off.has(off + (anchored.day - day)) })
      and (every off in anchored.called_off { plan.called_off.has(off - (anchored.day - day)) })
  }

  if plan.is_rotation() or plan.undecided_move(anchor) is not none { return none }
  :at(instant) = plan.planned_timing_on(day, anchor) else return none
  var anchored = plan
  anchored.set_anchor(day, instant, anchor, to)
  prove anchored.day == to.clock.read(instant).day()

  // The other dates follow, since the repeat is as it was and a monthly one has kept its date.
  prove if plan.meets_on(day) {
    anchored.repeat == plan.repeat and (plan.repeat is not :monthly(_) or anchored.day == day)
  }

  anchored
}

// What a cell supplies for the parts that aren't typed. A typed weekday keeps the meeting in the
// same week of its anchor city.
pub fn context(plan: Series, day: Day, anchor: Clock, column: Clock, year: Int) -> Context {
  spec timing = plan.timing_on(day, anchor)

  // It's the day and time that the cell shows. While a choice is open, only the anchor shows one.
  claim if timing is :at(start) {
    result.day == column.read(start).day() and result.minute == column.read(start).minute()
  }

  claim if timing is :undecided and column == anchor {
    result.day == plan.target_on(day).reading.day()
      and result.minute == plan.target_on(day).reading.minute()
  }

  kept = plan.target_on(day).reading
  pick = plan.pick_on(day, anchor)
  instant = choice.settle(anchor.resolve(kept), pick else :earlier) else never
  shown = if column == anchor and pick is none { kept } else { column.read(instant) }
  week_start = calendar.monday_of(kept.day()) + shown.day() - kept.day()
  Context { day: shown.day(), minute: shown.minute(), week_start, year }
}
