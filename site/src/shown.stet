// Which week and year the page is showing.
import locale
import ./rules/calendar { Day }

// Any day of the week that's showing. Its year is the one that's checked.
pub var day: Day = today()

pub live monday = calendar.monday_of(@day)
pub live year = calendar.year_of(@day)

pub fn today() -> Day {
  within_years((locale.local_date(Clock.now()) else panic("the clock is far off")).day_number())
}

fn within_years(any_day: Day) -> Day {
  any_day.clamp(
    calendar.year_start(calendar.first_year),
    calendar.year_start(calendar.last_year + 1) - 1,
  )
}

pub fn go_to(target: Day) { @day = within_years(target) }
