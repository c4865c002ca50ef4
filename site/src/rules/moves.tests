import ./cities { City }
import ./helpers { calling_off, day, moving, reading, repeating, utc, weekly }
import ./office { Length, OfficeId }
import ./retime

const apia = City.apia.clock()
const london = City.london.clock()
const mondays = weekly(OfficeId(1), "2027-01-11 10:00")

fn moved(plan: Series, dates: [Str], to: Str) -> Series {
  move_dates(plan, movable(plan, dates.map(day)), Target { reading: reading(to) })
}

fn starts(plan: Series, dates: [Str]) -> List<Reading> {
  dates.map(date => plan.target_on(day(date)).reading)
}

test "a meeting lands strictly between the planned dates on either side" {
  minute = each(0, 1439)
  for (repeat, earliest, latest) in [
    (series.Repeat.weekly, "2027-06-01", "2027-06-13"),
    (:fortnightly, "2027-05-25", "2027-06-20"),
    (:monthly(:first), "2027-05-04", "2027-07-04"),
  ] {
    plan = repeating(weekly(OfficeId(1), "2027-06-07 10:00"), repeat)
    for date in plan.day - 40..plan.day + 40 {
      to = Target { reading: Reading(date, minute) }
      if day(earliest) <= date <= day(latest) {
        expect move_dates(plan, [plan.day], to).target_on(plan.day) == to
      } else {
        expect move_dates(plan, [plan.day], to) fails NoRoom { .. }
      }
    }
  }
}

test "a neighbor that's moved or off still bounds a meeting by its planned date" {
  for plan in [
    moving(mondays, "2027-06-14", "2027-06-18 10:00"),
    calling_off(mondays, "2027-06-14"),
  ] {
    expect moved(plan, ["2027-06-07"], "2027-06-14 10:00") fails NoRoom { .. }
  }
}

test "a run shifts by as many days from where each is now, or not at all" {
  dates = ["2027-06-07", "2027-06-14", "2027-06-21"]
  plan = moving(mondays, "2027-06-14", "2027-06-19 08:00")
  expect starts(moved(plan, dates, "2027-06-08 15:00"), dates)
    == ["2027-06-08 15:00", "2027-06-20 15:00", "2027-06-22 15:00"].map(reading)
  expect moved(plan, dates, "2027-06-09 15:00") fails NoRoom { day: 20_983, landing: 20_990 }
}

test "a date that's off stays off in a run, and is held if it's picked alone" {
  plan = calling_off(mondays, "2027-06-07")
  run = moved(plan, ["2027-06-07", "2027-06-14"], "2027-06-15 09:00")
  expect run.is_off(day("2027-06-07")) and run.moves.keys() == [day("2027-06-14")]
  expect moved(plan, ["2027-06-07"], "2027-06-08 09:00").timing_on(day("2027-06-07"), apia)
    == :at(utc("2027-06-07 20:00"))
}

test "a time that the anchor skips is kept for the rest of a run, and another office's isn't" {
  typed = reading("2027-03-28 01:30")
  expect typed_target(london, london, typed, none) is none
  expect typed_target(london, london, typed, Pick.later)?.reading == typed
  expect typed_target(apia, london, typed, Pick.later)?.reading == reading("2027-03-28 14:30")
}

test "a time that the anchor repeats needs no choice when it's typed elsewhere" {
  (typed, instant) = each(("13:30", "00:30"), ("14:30", "01:30"))
  target = typed_target(london, apia, reading("2027-10-31 {typed}"), none) else panic("refused")
  expect target.reading == reading("2027-10-31 01:30")
  expect target.timing(london) == :at(utc("2027-10-31 {instant}"))
}

test "meetings that were moved together are one run, until one is moved again" {
  (first, second, third, next) = ("2027-06-07", "2027-06-14", "2027-06-21", "2027-06-28")
  run = moved(mondays, [first, second, third], "2027-06-07 11:00")
  plan = moved(moved(run, [next], "2027-06-28 11:00"), [second], "2027-06-14 12:00")
  expect runs_in(plan, 2027) == [[day(first), day(third)], [day(second)], [day(next)]]
  expect runs_in(plan, 2028) == []
}

test "a moved meeting replaces the date within three days of its planned one, or is dropped" {
  before = moving(mondays, "2027-06-07", "2027-06-08 10:00")
  for (start, planned) in [("2027-01-14 09:00", "2027-06-10"), ("2027-01-15 09:00", "2027-06-04")] {
    var after = copy before
    after.retime(before.day, reading(start))
    expect after.moves.keys() == [day(planned)] and before.dropped_by(after) == []
    expect starts(after, [planned]) == [reading("2027-06-08 10:00")]
  }

  expect repeating(before, :monthly(:first)).moves == before.moves
  last = repeating(before, :monthly(:last))
  expect last.moves.is_empty() and before.dropped_by(last) == before.moves.values()
}

test "a moved meeting is held on a date with an old call-off, which applies once it's put back" {
  var plan = moving(calling_off(mondays, "2027-06-08"), "2027-06-07", "2027-06-09 10:00")
  plan.retime(plan.day, reading("2027-01-12 10:00"))
  expect plan.timing_on(day("2027-06-08"), apia) == :at(utc("2027-06-08 21:00"))
  expect not plan.lapses_in(mondays, day("2027-06-08"))
  plan.put_back([day("2027-06-08")])
  expect plan.is_off(day("2027-06-08"))
}

test "a new anchor keeps a moved meeting's instant, and waits until it has one" {
  to = City.london.office(OfficeId(2))
  plan = moving(mondays, "2027-11-01", "2027-10-31 14:30")
  after = retime.reanchor(plan, day("2027-11-01"), apia, to) else panic("refused")
  expect after.reading_on(after.day) == reading("2027-10-31 21:00")
  expect after.timing_on(after.day, london) == :at(utc("2027-10-31 01:30"))

  open = moving(after, "2031-03-30", "2031-03-30 01:30")
  expect retime.reanchor(open, open.day, london, City.apia.office(OfficeId(1))) is none
}

type Few = Int where 0 <= it <= 5
type Shift = Int where -8 <= it <= 8

type Step =
  | move(from: Few, count: Few, Shift, calendar.Minute, Length?)
  | put_back(Few)
  | call_off(from: Few, count: Few)
  | retime(from: Few, Shift, calendar.Minute)
  | repeat(from: Few, series.Repeat)
  | anchor(from: Few, City)
  | rotate(Shift, series.Turns)

// The model: each moved meeting's instant and length, by its planned date. It follows the rules
// for moved meetings in README.md, and is kept apart from the code that it checks.
type Model = Map<Day, (choice.Timing, Length)>

const usual: Length = 45

fn moves_of(plan: Series, clock: Clock) -> Model {
  Map.of(plan.moves.keys(), it => (it, (plan.timing_on(it, clock), plan.length_on(it, usual))))
}

fn after_change(model: Model, changed: Series) -> Model {
  var kept: Model = Map()
  for planned, held in model {
    for near in planned - 3..=planned + 3 {
      if changed.meets_on(near) { kept[near] = held }
    }
  }

  kept
}

// The dates are round the end of March, when most clocks change.
test "whatever is done to a series, its moved meetings are where a plain model has them" (
  city: City,
  steps: List<Step>,
) {
  var plan = moving(weekly(OfficeId(1), "2027-03-15 10:00"), "2027-03-22", "2027-03-24 12:00")
  var clock = city.clock()
  var model = moves_of(plan, clock)
  for step in steps {
    before = copy plan
    dates = plan.next_days(day("2027-03-08"), 12)
    var picked = List<Day>()
    match step {
      :move(from, count, shift, minute, length) => {
        picked = dates[from..from + count + 1].filter(it => count == 0 or not plan.is_off(it))
        first = picked.first() else continue
        to = Reading(plan.target_on(first).reading.day() + shift, minute)
        plan = move_dates(plan, picked, Target { reading: to }, length: length) catch _ { continue }
        for date in picked {
          landed = Reading(before.target_on(date).reading.day() + shift, minute)
          timing: choice.Timing = if clock.resolve(landed) is :once(instant) {
            :at(instant)
          } else {
            :undecided
          }

          model[date] = (timing, length else (model.get(date).map(it => it.1) else usual))
        }
      }
      :put_back(at) => {
        picked = [dates[at]]
        plan.put_back(picked)
        model.swap_remove(dates[at])
      }
      :call_off(from, count) => {
        picked = dates[from..from + count + 1]
        plan.call_off(picked)
        for date in picked { model.swap_remove(date) }
      }
      :retime(from, shift, minute) => plan.retime(dates[from], Reading(dates[from] + shift, minute))
      :repeat(from, repeat) => plan.set_repeat(dates[from], repeat)
      :rotate(shift, turns) => plan = plan.rescheduled(dates[0] + shift, turns)
      :anchor(from, other) => {
        found = retime.reanchor(plan, dates[from], clock, other.office(OfficeId(2))) catch _ {
          continue
        }

        plan = found else continue
        clock = other.clock()
        expect before.dropped_by(plan) == []
      }
    }

    if picked.is_empty() {
      kept = after_change(model, plan)
      expect before.dropped_by(plan).size == model.size - kept.size
      model = kept
    } else {
      for date in dates.filter(it => not picked.has(it)) {
        expect plan.timing_on(date, clock) == before.timing_on(date, clock)
        expect plan.length_on(date, usual) == before.length_on(date, usual)
      }
    }

    expect moves_of(plan, clock) == model
  }
}
