// The parts of an office's form.
import icons { Icon }
import time
import ../rules/calendar { Week, Weekday, YearlyDay }
import ../rules/clock { Change }
import ../rules/office_draft { Draft, HolidayDraft }
import ../rules/words

const shifts: List<Int> = [30, 60, 120]

pub view ClockFields(edit draft: Draft) {
  <fieldset>
    <legend>"Clock"</legend>
    <label>
      "Standard offset"
      <select value={edit @draft.standard}>
        for offset in quarter_hours(-12 * 60, 14 * 60, @draft.standard) {
          <option value={offset}>{words.offset_text(offset)}</option>
        }
      </select>
    </label>
    <label>
      <input type="checkbox" role="switch" checked={edit @draft.has_summer}/>
      "The clocks change in summer"
    </label>
    if @draft.has_summer {
      <ChangeFields label="Forward" change={edit @draft.summer.begins}/>
      <ChangeFields label="Back" change={edit @draft.summer.ends}/>
      <div class="line">
        <span class="lead">"By"</span>
        <select aria-label="Size of the change" value={edit @draft.summer.shift}>
          for shift in Set.of(shifts + [Int(@draft.summer.shift)]) {
            <option value={shift}>{words.length_text(shift)}</option>
          }
        </select>
        <small>"Each time is what the clock reads just before it changes."</small>
      </div>
    }
  </fieldset>
}

view ChangeFields(label: Str, edit change: Change) {
  <div class="line">
    <span class="lead">{label}</span>
    <YearlyDayFields label={label} day={edit @change.day}/>
    <select aria-label="{label}: time" value={edit @change.at}>
      <TimeOptions from={0} to={24 * 60} current={@change.at}/>
    </select>
  </div>
}

pub view WeekFields(edit draft: Draft) {
  fn set_working(day: Weekday, is_working: Bool) {
    @draft.workdays.retain(other => other != day)
    if is_working { @draft.workdays.push(day) }
  }

  <fieldset>
    <legend>"Working week"</legend>
    <div class="days">
      for day in Weekday.all {
        <label>
          <input
            type="checkbox"
            aria-label={day.label}
            checked={@draft.workdays.has(day)}
            on.change={set_working(day, checked)}
          />
          {day.short}
        </label>
      }
    </div>
    <div class="line">
      <span class="lead">"From"</span>
      <select aria-label="Work starts" value={edit @draft.opens}>
        <TimeOptions from={0} to={24 * 60 - 15} current={@draft.opens}/>
      </select>
      <span>"to"</span>
      <select aria-label="Work ends" value={edit @draft.closes}>
        <TimeOptions from={15} to={24 * 60} current={@draft.closes}/>
      </select>
    </div>
  </fieldset>
}

pub view HolidayFields(edit holidays: List<HolidayDraft>) {
  fn add() {
    @holidays.push(HolidayDraft {})
    Window.focus("holiday-{@holidays.size}")
  }

  <fieldset tabindex="-1">
    <legend>"Holidays"</legend>
    for i, holiday in @holidays key (i, @holidays.size) {
      label = "Holiday {i + 1}"
      <div class="holiday">
        <input
          id="holiday-{i + 1}"
          aria-label="{label}: name"
          placeholder="Name"
          maxlength="60"
          value={edit @holidays[i].name}
        />
        <label>
          <input
            type="checkbox"
            aria-label="{label}: every year"
            checked={edit @holidays[i].is_yearly}
          />
          "Every year"
        </label>
        <button
          type="button"
          class="icon ghost"
          aria-label="Remove holiday {i + 1}"
          on.click={_ = @holidays.remove(i)}
        >
          <Icon name={icons.x}/>
        </button>
        <div class="line">
          if holiday.is_yearly {
            // allow(old-index): The loop's key draws every row afresh when one is added or removed.
            <YearlyDayFields label={label} day={edit @holidays[i].yearly}/>
          } else {
            <input type="date" aria-label="{label}: date" value={edit @holidays[i].date}/>
          }
        </div>
      </div>
    }
    <div class="line">
      <button type="button" on.click={add()}><Icon name={icons.plus}/>"Add a holiday"</button>
      <small>
        "A listed city starts with a few at most. Add those that move, such as Easter, by date."
      </small>
    </div>
  </fieldset>
}

// Chooses either a date, such as 1 June, or a weekday, such as the last Sunday of March.
view YearlyDayFields(label: Str, edit day: YearlyDay) {
  live week: Week? = if @day.day is :weekday(week, _) { week } else { none }

  fn set_week(chosen: Week?) {
    weekday = if @day.day is :weekday(_, kept) { kept } else { Weekday.sunday }
    @day.day = if chosen is some(which) { :weekday(which, weekday) } else { :date(1) }
  }

  fn set_month(month: time.Month) {
    @day.month = month
    if @day.day is :date(date) { @day.day = :date(min(date, usual_days_in(month))) }
  }

  <select aria-label="{label}: week" value={@week} on.change={set_week(value)}>
    <option value="">"Day"</option>
    for choice in Week.all {
      <option value={choice.name}>{words.ordinal(choice)}</option>
    }
  </select>
  match @day.day {
    :date(date) => <select
      aria-label="{label}: day"
      value={date}
      on.change={@day.day = :date(value)}
    >
      for choice in 1..=max(date, usual_days_in(@day.month)) {
        <option value={choice}>"{choice}"</option>
      }
    </select>
    :weekday(which, weekday) => <select
      aria-label="{label}: weekday"
      value={weekday}
      on.change={@day.day = :weekday(which, value)}
    >
      for choice in Weekday.all { <option value={choice.name}>{choice.label}</option> }
    </select>
  }
  <span>"of"</span>
  <select aria-label="{label}: month" value={@day.month} on.change={set_month(value)}>
    for month in 1..=12 {
      <option value={month}>{words.short_month(month)}</option>
    }
  </select>
}

// 29 February isn't offered, since it doesn't come every year.
fn usual_days_in(month: time.Month) -> Int { time.days_in_month(2027, month) }

view TimeOptions(from: Int, to: Int, current: Int) {
  for minute in quarter_hours(from, to, current) {
    <option value={minute}>{words.time_text(minute)}</option>
  }
}

// The present value is always among them, since a file may have given it.
fn quarter_hours(from: Int, to: Int, current: Int) -> List<Int> {
  steps = List.filled_by((to - from) / 15 + 1, step => from + step * 15)
  if steps.has(current) { steps } else { (steps + [current]).sorted() }
}
