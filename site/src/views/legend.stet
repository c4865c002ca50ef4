// Says which color stands for each verdict.
import ../rules/office { Verdict }

pub view Legend() {
  <ul class="legend">
    for verdict in Verdict.all { <li data-verdict={verdict}>{verdict.label}</li> }
  </ul>
}
