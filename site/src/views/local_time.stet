// What one office has for one date of a series: a field with its start, then its end, its date and
// its verdict. The table and the move dialog both draw their cells with this.
import ../rules/office { Office }
import ../rules/row { Cell, Row }
import ../rules/series { Series }
import ../rules/words
import ./time_field { TimeField }

// `cell` is the office's own in that row, and `children` go beside the field. With `can_choose`, a
// link takes the verdict's place.
pub view LocalTime(
  label: Text,
  plan: Series,
  current: Row,
  office: Office,
  cell: Cell?,
  children: view(),
  on.enter: Text,
  on.choose,
  can_choose: Bool = false,
) {
  live start = current.start_in(office.id, plan)

  <div class="entry">
    <TimeField
      aria-label={label}
      text={@start.map(words.reading_text) else ""}
      placeholder="–"
      on.enter={on.enter(value)}
    />
    children()
  </div>
  <div class="until">
    if cell is some(held) { {words.until_text(held.start, held.end)} }
  </div>
  <small>
    if @start is some(reading) { <span>"{words.date_text(reading.day())} "</span> }
    if can_choose {
      <button class="link" on.click={on.choose()}>"Choose a time"</button>
    } else {
      <span class="verdict">{current.status(office.id)}</span>
    }
  </small>
}
