// Who bears a meeting's early and late calls, and the rotations that would share them better.
import ../edits
import ../rules/board { Meeting }
import ../rules/calendar { Day }
import ../rules/fairness
import ../rules/rotation { Proposal }
import ../rules/row
import ../rules/series { Series }
import ../rules/words
import ../saved
import ../shown
import ./legend { Legend }
import ./strain_chart { StrainChart }

pub view RotationReport(meeting: Meeting, on.accept: Series) {
  var chosen_turns: Int? = none

  live now = fairness.ledger(saved.board, meeting, meeting.series, shown.year)
  live proposals = rotation.proposals(saved.board, meeting, shown.year)
  live proposal = @proposals.first_where(it => it.series.turns.size == @chosen_turns)
    else @proposals.get(rotation.recommended(@proposals))

  fn is_open_move(day: Day) -> Bool {
    current = row.row_on(saved.board, meeting, day)
    current.is_moved and current.timing is :undecided
  }

  if @proposal is some(chosen) {
    <div class="plans" role="group" aria-label="Plans">
      for choice in @proposals key choice.series.turns.size {
        turns = choice.series.turns.size
        name = if turns == 1 { "One time" } else { "{turns} turns" }
        <button
          class="plain plan"
          aria-label={name}
          aria-pressed={choice == chosen}
          on.click={@chosen_turns = turns}
        >
          <strong>{name}</strong>
          " "
          <small>{summary(choice.ledger)}</small>
        </button>
      }
    </div>
    <Offer meeting={meeting} proposal={chosen} on.accept={on.accept(chosen.series)}/>
    <Legend/>
  } else if @now.worst() == 0 {
    <p class="verdict">
      "There's nothing to share out. Nobody who attends is outside their working hours."
    </p>
  } else if meeting.series.days_in(shown.year).any(day => is_open_move(day)) {
    <p class="verdict">
      "A moved meeting is waiting for a choice. Make it, and plans can be compared."
    </p>
  } else {
    <p class="verdict">"No plan was found that's easier on the worst-off office than this one."</p>
  }

  <MovedCount plan={@proposal?.series else meeting.series}/>
  <StrainChart meeting={meeting} now={@now} proposal={@proposal}/>
  if meeting.series.is_rotation() {
    kept = shown.row_day(meeting.series)
    <div>
      <button on.click={edits.end_rotation(meeting.id, kept)}>
        "End the rotation, and keep {words.time_text(meeting.series.reading_on(kept).minute())}"
      </button>
    </div>
  }
}

view MovedCount(plan: Series) {
  live this_year = plan.days_in(shown.year).count(day => plan.moves.has(day))
  live others = plan.moves.size - @this_year

  if not plan.moves.is_empty() {
    <p class="moved">
      "{shown.year} has {@this_year.with_noun("moved meeting", "moved meetings")}"
      if @others > 0 { ", and other years have {@others}" }
      ". Proposals leave moved meetings where they are, and the figures count them there."
    </p>
  }
}

fn summary(ledger: fairness.Ledger) -> Text {
  if ledger.worst() == 0 { return "Suits everyone" }
  "Worst strain {words.length_text(ledger.per_meeting(ledger.worst()))}"
}

view Offer(meeting: Meeting, proposal: Proposal, on.accept) {
  live planned = Meeting { ..meeting, series: proposal.series }

  <div class="offer">
    <header>
      <p>
        <strong>
          "{words.series_text(proposal.series)}, {saved.board.anchor_of(meeting.series).name} time"
        </strong>
      </p>
      <button class="primary" on.click={on.accept()}>
        if proposal.series.is_rotation() { "Use this rotation" } else { "Use this time" }
      </button>
    </header>
    <ol class="turns">
      for day in proposal.series.next_days(shown.monday, proposal.series.turns.size) {
        <Turn meeting={@planned} day={day}/>
      }
    </ol>
  </div>
}

view Turn(meeting: Meeting, day: Day) {
  live current = row.row_on(saved.board, meeting, day)

  <li class="turn">
    <small>
      {words.day_text(day)} if @current.is_moved { ", moved" }
    </small>
    for office in fairness.attendees(saved.board, meeting) {
      cell = @current.cell(office.id)
      <div data-verdict={cell?.verdict} data-tip={@current.status(office.id)}>
        <span>{office.name}</span>
        " "
        <b>{cell.map(it => words.reading_text(it.start)) else @current.status(office.id)}</b>
      </div>
    }
  </li>
}
