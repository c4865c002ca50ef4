// Says which color stands for each verdict.
import ../rules/office { Verdict }

pub view Legend(has_moves: Bool = false) {
  <ul class="legend">
    for verdict in Verdict.all { <li data-verdict={verdict}>{verdict.label}</li> }
    if has_moves { <li class="moved">"Moved"</li> }
  </ul>
}
