// Adds up what a year of a meeting costs each office, and says when one plan is fairer than
// another.
import ./board { Board, Meeting }
import ./office { Office, OfficeId }
import ./series { Call, Series }

// `strain` is the year's total, in minutes.
pub data Share { key office: OfficeId, strain: Int, weekends: Size }

// There's a share for each office that attends.
pub data Ledger { held: Size, undecided: Size, shares: List<Share> }

pub fn attendees(board: Board, meeting: Meeting) -> List<Office> {
  claim result == board.offices.filter(it => not meeting.absent.has(it.id))

  board.offices.filter(it => meeting.includes(it.id))
}

// What the year would cost if the meeting followed `series`, which needn't be its own.
pub fn ledger(board: Board, meeting: Meeting, series: Series, year: Int) -> Ledger {
  spec dates = series.calls_in(year, board.anchor_of(series).clock, meeting.length)
  spec offices = attendees(board, meeting)

  claim result.held == dates.count(date => date.timing is :at(_))
  claim result.undecided == dates.count(date => date.timing is :undecided)

  // Each office that attends is charged for every meeting that's held, at its full length.
  claim result.shares.size == offices.size and every i, office in offices {
    result.shares[i].office == office.id
      and result.shares[i].strain == dates.sum(date => strain_of(date, office))
      and result.shares[i].weekends == dates.count(date => is_weekend(date, office))
  }

  calls = series.calls_in(year, board.anchor_of(series).clock, meeting.length)
  Ledger {
    held: calls.count(call => call.timing is :at(_)),
    undecided: calls.count(call => call.timing is :undecided),
    shares: attendees(board, meeting).map(office => share_of(office, calls)),
  }
}

spec fn strain_of(date: Call, office: Office) -> Int {
  if date.timing is :at(start) { office.strain(office.span(start, date.length)) } else { 0 }
}

spec fn is_weekend(date: Call, office: Office) -> Bool {
  date.timing is :at(start) and office.is_weekend(office.span(start, date.length))
}

fn share_of(office: Office, calls: [Call]) -> Share {
  claim result.office == office.id
  claim result.strain == calls.sum(date => strain_of(date, office))
  claim result.weekends == calls.count(date => is_weekend(date, office))

  var share = Share { office: office.id, strain: 0, weekends: 0 }
  for call in calls {
    :at(start) = call.timing else continue
    span = office.span(start, call.length)
    share.strain += office.strain(span)
    if office.is_weekend(span) { share.weekends += 1 }
  }

  share
}

// The strain on the office that has the most.
pub fn Ledger.worst(self) -> Int {
  claim every share in @shares { share.strain <= result }
  claim result == 0 or @shares.any(share => share.strain == result)

  @shares.map(share => share.strain).max() else 0
}

// An average that's rounded up, so that no strain is shown as none.
pub fn Ledger.per_meeting(self, strain: Int) -> Int {
  if @held == 0 { 0 } else { strain.ceil_div(@held) }
}

// Plans are compared by the meeting and not by the year, so that one can't win by having 52
// meetings where the other has 53.
pub fn Ledger.is_fairer_than(self, other: Ledger) -> Bool {
  // Every office has less strain for each meeting than the worst-off office had.
  claim if result {
    every share in @shares { share.strain * other.held < other.worst() * @held }
  }

  // Nobody pays for that with a weekend that they had free.
  claim if result {
    @shares.size == other.shares.size
      and every i, share in other.shares { share.weekends > 0 or @shares[i].weekends == 0 }
  }

  // And nobody has a greater part of their meetings on a weekend.
  claim if result {
    every i, share in other.shares { @shares[i].weekends * other.held <= share.weekends * @held }
  }

  // Nor can a plan win by leaving dates undecided.
  claim if result { @undecided == 0 }

  // A plan that's easier on the worst-off office, and on nobody's weekend, isn't turned down.
  claim if @undecided == 0
      and other.held > 0
      and @shares.size == other.shares.size
      and @worst() * other.held < other.worst() * @held
      and @shares.all(share => share.weekends == 0) {
    result
  }

  if @undecided > 0 or other.held == 0 or @shares.size != other.shares.size { return false }
  @worst() * other.held < other.worst() * @held and every i, share in @shares {
    share.weekends * other.held <= other.shares[i].weekends * @held
  }
}

// Whether this plan is easier on some office, and harder on none. Both are for the same offices.
pub fn Ledger.beats(self, other: Ledger) -> Bool {
  savings = List.filled_by(
    @shares.size,
    i => other.shares[i].strain * @held - @shares[i].strain * other.held,
  )

  savings.any(it => it > 0) and savings.all(it => it >= 0)
}
