// Which week, year and meeting the page is showing.
import locale
import ./rules/board { MeetingId }
import ./rules/calendar { Day }
import ./rules/series { Series }
import ./saved

// Any day of the week that's showing. Its year is the one that's checked.
pub var day: Day = today()

var chosen: MeetingId? = none

pub live meeting =
  saved.board.meetings.first_where(it => it.id == @chosen) else saved.board.meetings.first()

pub live monday = calendar.monday_of(@day)
pub live year = calendar.year_of(@day)

pub fn today() -> Day {
  within_years((locale.local_date(Clock.now()) else panic("the clock is far off")).day_number())
}

fn within_years(any_day: Day) -> Day {
  any_day.clamp(
    calendar.year_start(calendar.first_year),
    calendar.year_start(calendar.last_year + 1) - 1,
  )
}

pub fn go_to(target: Day) { @day = within_years(target) }

// The planned date that a series' row shows, which is its first from the week's Monday on.
pub fn row_day(series: Series) -> Day { series.next_day(@monday) }

// This changes the week only if the series' row isn't showing that date already.
pub fn reveal_day(series: Series, target: Day) {
  if row_day(series) != target { go_to(target) }
}

pub fn select(id: MeetingId) { @chosen = id }
