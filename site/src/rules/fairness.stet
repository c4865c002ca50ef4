// Adds up what a year of a meeting costs each office, and says when one plan is fairer than
// another.
import ./board { Board, Meeting }
import ./clock { Instant }
import ./office { Length, Office, OfficeId }
import ./series { Series }

// `strain` is the year's total, in minutes.
pub data Share { key office: OfficeId, strain: Int, weekends: Size }

// There's a share for each office that attends.
pub data Ledger { held: Size, undecided: Size, shares: List<Share> }

pub fn attendees(board: Board, meeting: Meeting) -> List<Office> {
  board.offices.filter(it => meeting.includes(it.id))
}

// What the year would cost if the meeting followed `series`, which needn't be its own.
pub fn ledger(board: Board, meeting: Meeting, series: Series, year: Int) -> Ledger {
  clock = board.anchor_of(series).clock
  timings = series.days_in(year).map(day => series.timing_on(day, clock))
  starts = timings.filter_map(timing => if timing is :at(instant) { some(instant) } else { none })
  Ledger {
    held: starts.size,
    undecided: timings.count(timing => timing is :undecided),
    shares: attendees(board, meeting).map(office => share_of(office, starts, meeting.length)),
  }
}

fn share_of(office: Office, starts: [Instant], length: Length) -> Share {
  spans = starts.map(start => office.span(start, length))
  Share {
    office: office.id,
    strain: spans.sum(span => office.strain(span)),
    weekends: spans.count(span => office.is_weekend(span)),
  }
}

// The strain on the office that has the most.
pub fn Ledger.worst(self) -> Int {
  claim every share in @shares { share.strain <= result }
  claim result == 0 or @shares.any(share => share.strain == result)

  @shares.map(share => share.strain).max() else 0
}

// An average that's rounded up, so that no strain is shown as none.
pub fn Ledger.per_meeting(self, strain: Int) -> Int {
  if @held == 0 { 0 } else { strain.ceil_div(@held) }
}

// Plans are compared by the meeting and not by the year, so that one can't win by having 52
// meetings where the other has 53.
pub fn Ledger.is_fairer_than(self, other: Ledger) -> Bool {
  // Every office has less strain for each meeting than the worst-off office had.
  claim if result {
    every share in @shares { share.strain * other.held < other.worst() * @held }
  }

  // Nobody pays for that with a weekend that they had free.
  claim if result {
    @shares.size == other.shares.size
      and every i, share in other.shares { share.weekends > 0 or @shares[i].weekends == 0 }
  }

  if @undecided > 0 or other.held == 0 or @shares.size != other.shares.size { return false }
  @worst() * other.held < other.worst() * @held and every i, share in @shares {
    share.weekends * other.held <= other.shares[i].weekends * @held
  }
}
