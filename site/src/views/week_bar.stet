// Chooses the week that the table shows, on a track that marks every change of the offices' clocks.
import icons { Icon }
import ../rules/calendar { Day }
import ../rules/office { Office }
import ../rules/words
import ../saved
import ../shown

pub view WeekBar() {
  live new_year = calendar.year_start(shown.year)
  live first_monday = calendar.monday_of(@new_year)
  live last_week = (calendar.year_start(shown.year + 1) - 1 - @first_monday) / 7
  live week = (shown.monday - @first_monday) / 7
  live title = "{words.date_text(shown.monday)} – {words.date_text(shown.monday + 6)}"

  // Each week has an equal stretch of the track.
  fn percent(day: Day) -> F64 { F64(day - @first_monday) * 100.0 / F64(7 * (@last_week + 1)) }

  <section class="week-bar" aria-label="Week">
    <div class="stepper">
      <button class="icon" aria-label="Previous week" on.click={shown.go_to(shown.day - 7)}>
        <Icon name={icons.chevron_left}/>
      </button>
      <button class="icon" aria-label="Next week" on.click={shown.go_to(shown.day + 7)}>
        <Icon name={icons.chevron_right}/>
      </button>
      <h2>{@title}</h2>
      <select
        aria-label="Year"
        value={shown.year}
        on.change={shown.go_to(calendar.year_start(value) + 6)}
      >
        for year in calendar.first_year..=calendar.last_year {
          <option value={year}>"{year}"</option>
        }
      </select>
      <button class="ghost" on.click={shown.go_to(shown.today())}>"Today"</button>
    </div>
    <div class="track" style.--weeks={@last_week + 1}>
      <div class="jumps">
        for day, text in jumps_by_day(saved.board.offices, shown.year) {
          <button
            class="plain jump"
            style.left="{percent(day)}%"
            aria-label={text}
            data-tip={text}
            on.click={shown.go_to(day + 1)}
          ></button>
        }
      </div>
      <input
        type="range"
        aria-label="Week of the year"
        aria-valuetext={@title}
        min="0"
        max={@last_week}
        value={@week}
        on.input={shown.go_to(max(@first_monday + 7 * value, @new_year))}
      />
      <div class="months" aria-hidden="true">
        for month in 1..=12 {
          <span style.left="{percent(calendar.month_start(shown.year, month))}%">
            {words.short_month(month)}
          </span>
        }
      </div>
    </div>
  </section>
}

// Describes each day on which any clock changes.
fn jumps_by_day(offices: [Office], year: Int) -> Map<Day, Text> {
  var described = Map<Day, Text>()
  for office in offices {
    for jump in office.clock.jumps(year) {
      day = jump.day()
      edit text = described.get_or_insert(day, "{words.day_text(day)}:")
      text.add(" {office.name} goes {jump.direction()}.")
    }
  }

  described
}
