// An office while its form is being filled in, when it may not make sense yet.
import text_search
import time
import unicode
import ./calendar { Minute, SavedDay, Weekday, YearlyDay }
import ./cities { City }
import ./clock { Clock, Offset, Summer }
import ./office { Closing, Holiday, Hours, Office, OfficeId }

// Both kinds of date are kept, so that switching between them loses nothing.
pub data HolidayDraft {
  name: Text = "",
  is_yearly: Bool = true,
  yearly: YearlyDay = calendar.yearly(1, 1),
  date: time.Date? = none,
}

// `filled` is what the form was last filled in from, so whatever differs was entered by hand.
pub data Draft {
  filled: Office,
  id: OfficeId,
  name: Text,
  standard: Offset,
  has_summer: Bool,
  summer: Summer,
  workdays: List<Weekday>,
  opens: Minute,
  closes: Closing,
  holidays: List<HolidayDraft>,
}

pub data Problem { text: Text }

pub fn Draft.new(office: Office) -> Draft {
  Draft {
    filled: office,
    id: office.id,
    name: office.name,
    standard: office.clock.standard,
    has_summer: office.clock.summer is not none,
    summer: office.clock.summer else City.london.clock().summer else never,
    workdays: office.workdays,
    opens: office.hours.opens,
    closes: office.hours.closes,
    holidays: office.holidays.map(holiday => match holiday.date {
      :yearly(yearly) => HolidayDraft { name: holiday.name, yearly }
      :once(day) => HolidayDraft {
        name: holiday.name,
        is_yearly: false,
        date: calendar.date_of(day),
      }
    }),
  }
}

// Takes a listed city's name and clock, and the rest of it wherever nothing was entered by hand.
pub fn Draft.fill_from(edit self, city: City) {
  claim @clock() == city.clock() and @opens == old @opens and @closes == old @closes
  claim every holiday in old @holidays {
    @holidays.has(holiday) or Draft(old @filled).holidays.has(holiday)
  }

  (before, listed) = (Draft(@filled), Draft(city.office(@id)))
  self = Draft {
    ..listed,
    workdays: if @week() == before.week() { listed.workdays } else { @workdays },
    opens: @opens,
    closes: @closes,
    holidays: listed.holidays + @holidays.filter(it => not before.holidays.has(it)),
  }
}

// A listed city that's typed out in full counts as picked, or Tokyo could be saved on UTC. But a
// clock that was set by hand may be for another place of that name.
pub fn Draft.type_name(edit self, name: Str) {
  @name = name
  typed = text_search.fold(name.trim())
  city = City.all.first_where(it => text_search.fold(it.label) == typed) else return
  if @filled.name != city.label and @clock() == @filled.clock { @fill_from(city) }
}

fn Draft.clock(self) -> Clock {
  Clock { standard: @standard, summer: if @has_summer { @summer } else { none } }
}

fn Draft.week(self) -> List<Weekday> { Weekday.all.filter(day => @workdays.has(day)) }

// Fails with the first thing that's wrong, in the form's order.
pub fn Draft.finish(self, offices: [Office]) -> Office {
  name = unicode.trim(@name)
  if name.is_empty() { fail Problem { text: "Give the office a name." } }
  if offices.any(it => it.id != @id and unicode.name_key(it.name) == unicode.name_key(name)) {
    fail Problem { text: "There's already an office called {name}." }
  }

  // In one month, the two changes could swap places from year to year.
  if @has_summer and @summer.begins.day.month == @summer.ends.day.month {
    fail Problem { text: "The clocks have to go forward and back in different months." }
  }

  if @workdays.is_empty() { fail Problem { text: "Choose at least one working day." } }
  if @opens >= @closes {
    fail Problem { text: "The working day has to end after it starts." }
  }

  Office {
    id: @id,
    name,
    clock: @clock(),
    workdays: @week(),
    hours: Hours { opens: @opens, closes: @closes },
    holidays: @holidays.map(holiday => holiday.finish()),
  }
}

fn HolidayDraft.finish(self) -> Holiday {
  name = unicode.trim(@name)
  if name.is_empty() { fail Problem { text: "Give each holiday a name." } }
  if @is_yearly { return Holiday { name, date: :yearly(@yearly) } }

  day = @date.map(date => SavedDay.of(date.day_number())) else none
  Holiday {
    name,
    date: :once(day else fail Problem {
      text: "Give {name} a date from {calendar.first_year} to {calendar.last_year}.",
    }),
  }
}
