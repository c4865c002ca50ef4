// Proposes fairer times for a meeting. The search only finds plans, and the ledger decides.
import ./board { Board, Meeting }
import ./call_offs
import ./fairness { Ledger }
import ./search
import ./series { Series }

pub data Proposal { series: Series, ledger: Ledger }

// The best plan that's found for each number of turns, leaving out any that's no fairer than now.
pub fn proposals(board: Board, meeting: Meeting, year: Int) -> List<Proposal> {
  // The figures that come with a proposal are what accepting it would give, and they're fairer.
  claim every proposal in result {
    proposal.ledger == fairness.ledger(board, meeting, proposal.series, year)
      and proposal.ledger.is_fairer_than(fairness.ledger(board, meeting, meeting.series, year))
  }

  // Accepting one changes only when the series meets, and leaves nothing to choose that year.
  claim every proposal in result {
    search.only_retimes(meeting.series, proposal.series.with_call_offs(meeting.series.called_off))
      and proposal.ledger.undecided == 0
  }

  // A date that was called off stays off, unless its call-off follows the meeting to a holiday.
  claim every proposal in result {
    retimed = proposal.series.with_call_offs(meeting.series.called_off)
    proposal.series == call_offs.follow(board, meeting, retimed, none)
  }

  now = fairness.ledger(board, meeting, meeting.series, year)
  search.best_plans(board, meeting, year)
    .map(series => call_offs.follow(board, meeting, series, none))
    .map(series => Proposal { series, ledger: fairness.ledger(board, meeting, series, year) })
    .filter(proposal => proposal.ledger.is_fairer_than(now))
}

// The position of the rotation that's easiest on its worst-off office, or else of the single time.
// But a plan that does better than that for some office, and worse for none, takes its place.
pub fn recommended(choices: [Proposal]) -> Int {
  var best = 0
  for i, choice in choices {
    leader = choices[best].ledger
    is_easier = choice.ledger.worst() * leader.held < leader.worst() * choice.ledger.held
    if is_easier or not choices[best].series.is_rotation() { best = i }
  }

  for i, choice in choices {
    if choice.ledger.beats(choices[best].ledger) { best = i }
  }

  best
}
