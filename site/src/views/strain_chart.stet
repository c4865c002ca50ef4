// A bar for each office's strain as things are, and another for how it would be.
import ../rules/board { Meeting }
import ../rules/drift
import ../rules/fairness { Ledger }
import ../rules/office { Office }
import ../rules/rotation { Proposal }
import ../rules/row { Row }
import ../rules/words
import ../rules/year_words
import ../saved
import ../shown

pub view StrainChart(meeting: Meeting, now: Ledger, proposal: Proposal?) {
  live rows_now = row.rows_in(saved.board, meeting, shown.year)
  live rows_proposed = proposal.map(
    it => row.rows_in(saved.board, Meeting { ..meeting, series: it.series }, shown.year)
  ) else []

  // A proposal's bars are never longer than the longest that there is now.
  live scale = max(now.per_meeting(now.worst()), 60)

  <figure>
    <figcaption>
      <strong>"Strain for each meeting in {shown.year}"</strong>
      <span class="key now">"Now"</span>
      if proposal is not none { <span class="key proposed">"Proposed"</span> }
    </figcaption>
    <dl>
      for i, office in fairness.attendees(saved.board, meeting) {
        <dt>{office.name}</dt>
        <dd>
          <Bar
            class="now"
            label="Now"
            minutes={now.per_meeting(now.shares[i].strain)}
            scale={@scale}
            rows={@rows_now}
            office={office}
          />
          if proposal?.ledger is some(ledger) {
            <Bar
              class="proposed"
              label="Proposed"
              minutes={ledger.per_meeting(ledger.shares[i].strain)}
              scale={@scale}
              rows={@rows_proposed}
              office={office}
            />
          }
        </dd>
      }
    </dl>
    <p>
      "Strain is how far a call stretches an office's working day, on average. Time between 23:00 and 07:00 counts three times, and a call on a weekend adds 24 hours."
    </p>
  </figure>
}

view Bar(label: Str, minutes: Int, scale: Int, rows: List<Row>, office: Office, ...div) {
  <div ...>
    <span class="sr-only">"{label}: "</span>
    <i style.--share={F64(minutes) / F64(scale)}></i>
    <b>
      if minutes == 0 { "None" } else { {words.length_text(minutes)} }
    </b>
    " "
    <small>{year_words.tally_text(drift.visits(rows, office))}</small>
  </div>
}
