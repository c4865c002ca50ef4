// A meeting's whole year at a glance, with a sliver for each date in the color of its worst
// verdict.
import ../rules/board { Meeting }
import ../rules/row
import ../rules/year_words
import ../saved
import ../shown

pub view OutlookCell(meeting: Meeting) {
  live rows = row.rows_in(saved.board, meeting, shown.year)

  <td class="outlook">
    <div class="slivers" aria-hidden="true">
      for date in @rows { <i data-verdict={date.worst()}></i> }
    </div>
    <small class.urgent={@rows.any(it => it.timing is :undecided)}>
      {year_words.outlook(@rows)}
    </small>
  </td>
}
