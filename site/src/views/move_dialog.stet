// Picks some of a meeting's dates, and moves them or calls them off.
import widgets/dialog
import widgets/toasts
import ../moving { Draft, Offer }
import ../rules/board { Meeting }
import ../rules/calendar { Day }
import ../rules/office { Office }
import ../rules/row
import ../rules/series { Series }
import ../rules/words
import ../saved
import ../shown
import ../typing
import ./local_time { LocalTime }

pub view MoveDialog(draft: Draft) {
  // Only another tab can change the board while this is open, and the draft may no longer fit it.
  var board = copy saved.board

  task withdraw {
    await until saved.board != @board
    if moving.draft is none { return }
    toasts.show("The table was changed in another tab, so nothing was moved.", kind: :warning)
    moving.close()
  }

  live plan = draft.meeting.series
  live anchor = @board.anchor_of(@plan)
  live days = draft.days()
  live outcome = draft.outcome(@anchor)

  <dialog.Dialog aria-label="Move meetings" class="move" on.close={moving.close()}>
    <h2>"Move {draft.meeting.name}"</h2>
    if draft.offer is some(offer) {
      <Suggestion offer={offer} plan={@plan} anchor={@anchor.name}/>
    } else {
      <DatePickers draft={draft} anchor={@anchor.name}/>
    }
    if @days.first() is some(first) {
      previewed = draft.preview(first, @anchor)
      current = row.row_on(@board, Meeting { ..copy draft.meeting, series: previewed }, first)
      <p>"Type the new time for the meeting planned for {planned_text(first)}, under any city."</p>
      <div class="cells">
        for office in @board.offices {
          cell = current.cell(office.id)
          <div class="cell" data-verdict={cell?.verdict}>
            <strong>{office.name}</strong>
            <LocalTime
              label="New time in {office.name}"
              plan={previewed}
              current={current}
              office={office}
              cell={cell}
              on.enter={typing.type_move(office, value)}
            />
          </div>
        }
      </div>
    }
    <div class="outcome">
      if @outcome is :refused(reason) {
        <p class="danger" role="alert">{reason}</p>
      } else {
        <p role="status">{summary(draft, @anchor)}</p>
      }
    </div>
    <footer>
      <button class="ghost danger" on.click={moving.call_off()}>"Call off instead"</button>
      <button on.click={moving.close()}>"Cancel"</button>
      // The key stops the click that ends an entry from confirming before its note has been seen.
      <button
        key={draft.length?.clock_note}
        class="primary"
        disabled={@outcome is not :ready(_)}
        on.click={moving.confirm()}
      >
        "Move {@days.size.with_noun("meeting", "meetings")}"
      </button>
    </footer>
  </dialog.Dialog>
}

// A date has its year unless that's the one that's showing.
fn planned_text(day: Day) -> Text {
  if calendar.year_of(day) == shown.year { words.day_text(day) } else { words.full_day_text(day) }
}

// What becomes of the picked dates after the first.
fn summary(draft: Draft, anchor: Office) -> Text {
  (others, off) = (draft.days().size - 1, draft.picked.size - draft.days().size)
  var sentences = List<Text>()
  if others > 0 {
    time = draft.to.map(it => words.time_text(it.reading.minute())) else "the same time"
    sentences.push("{others} more will shift by as many days, to {time} in {anchor.name}.")
  }

  if draft.to is not none and draft.length is some(length) {
    if length.clock_note is some(note) { sentences.push(note) }
    which = if others > 0 { "The {others + 1} that move" } else { "This one" }
    sentences.push("{which} will last {words.length_text(length.minutes)}.")
  }

  if off > 0 {
    sentences.push("{off.with_noun("date that's", "dates that are")} called off will stay off.")
  }

  sentences.join(" ")
}

view Suggestion(offer: Offer, plan: Series, anchor: Text) {
  live count = offer.finding.days.size.with_noun("meeting", "meetings")

  <div class="offer" data-verdict={offer.finding.verdict}>
    <p>
      <strong>"{offer.finding.title}: "</strong>
      "{@count}, planned for {words.dates_text(plan, offer.finding.days)} in {anchor}."
    </p>
    <p>
      match (offer.suggestion, offer.finding.verdict) {
        (
          some(to),
          :holiday,
        ) => "Suggested: {words.dated_text(to)} in {anchor}, the nearest day that's nobody's holiday or weekend."
        (
          some(to),
          _,
        ) => "Suggested: {words.time_text(to.minute())} in {anchor}, the nearest time that suits everyone."
        (
          none,
          :holiday,
        ) => "No day that it can move to is clear of everyone's holidays and weekends at this time."
        (none, _) => "No time suits everyone."
      }
    </p>
  </div>
}

view DatePickers(draft: Draft, anchor: Text) {
  live plan = draft.meeting.series
  live dates = moving.days_on_offer(@plan)
  live outside = @dates.first_where(day => calendar.year_of(day) != shown.year)
  live from = draft.picked[0]
  live through = draft.picked[draft.picked.size - 1]

  fn label(day: Day) -> Text {
    note = if @plan.is_off(day) {
      " (called off)"
    } else if @plan.moves.has(day) {
      " (moved)"
    } else {
      ""
    }

    planned_text(day) + note
  }

  // One date stays one date when another is picked in its place.
  <div class="dates">
    <label>
      "From"
      <select
        value={@from}
        on.change={moving.pick(value, if @from == @through { value } else { @through })}
      >
        for day in @dates { <option value={day}>{label(day)}</option> }
      </select>
    </label>
    <label>
      "Through"
      <select value={@through} on.change={moving.pick(@from, value)}>
        for day in @dates if day >= @from { <option value={day}>{label(day)}</option> }
      </select>
    </label>
    <small>
      "Planned dates of {shown.year}, "
      if @outside is some(day) { "and {planned_text(day)}, " }
      "in {anchor}"
    </small>
  </div>
}
