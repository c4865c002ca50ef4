// A better time for just the dates that a finding is about. Each is the anchor's time for the
// first.
import ./board { Board, Meeting }
import ./calendar { Day, Minute, minutes_per_day }
import ./clock { Instant, Reading }
import ./moves
import ./office { Length, Office }

const step = 30

// Whether `a` wins over `b` as the nearest to `from`, where the later wins a tie.
spec fn is_as_near(a: Int, b: Int, from: Int) -> Bool {
  (a - from).abs() < (b - from).abs() or ((a - from).abs() == (b - from).abs() and a >= b)
}

fn nearest(numbers: [Int], from: Int) -> Int? {
  claim (result is none) == numbers.is_empty()
  claim if result is some(best) {
    numbers.has(best) and every other in numbers { is_as_near(best, other, from) }
  }

  numbers.min_by(it => 2 * (it - from).abs() - if it > from { 1 } else { 0 })
}

spec fn is_working_day(office: Office, instant: Instant) -> Bool {
  office.works_on(office.clock.read(instant).day())
    and not office.has_holiday(office.clock.read(instant).day())
}

// The same anchor time, on the nearest day that's no attendee's holiday or weekend.
pub fn for_holiday(board: Board, meeting: Meeting, day: Day) -> Reading? {
  spec now = meeting.series.target_on(day).reading

  // It needs no choice, and neither begins nor ends on a day that someone who attends has off.
  claim if result is some(to) {
    board.anchor_of(meeting.series).clock.resolve(to) is :once(start)
      and every office in board.offices {
        not meeting.includes(office.id)
          or (is_working_day(office, start)
            and is_working_day(office, start.plus(meeting.length_on(day) - 1)))
      }
  }

  claim if result is some(to) {
    to.minute() == now.minute() and meeting.series.has_room(day, to.day())
  }

  claim every other in meeting.series.previous_day(day - 1) + 1..meeting.series.next_day(day + 1) {
    if is_clear(board, meeting, Reading(other, now.minute()), meeting.length_on(day)) {
      result is some(to) and is_as_near(to.day(), other, now.day())
    }
  }

  current = meeting.series.target_on(day).reading
  (before, after) = (meeting.series.previous_day(day - 1), meeting.series.next_day(day + 1))
  clear = clear_days(board, meeting, before + 1, after, current.minute(), meeting.length_on(day))
  Reading(try nearest(clear, current.day()), current.minute())
}

fn clear_days(
  board: Board,
  meeting: Meeting,
  from: Day,
  until: Day,
  minute: Minute,
  length: Length,
) -> List<Day> {
  claim every day in result {
    from <= day < until and is_clear(board, meeting, Reading(day, minute), length)
  }

  claim every day in from..until {
    if is_clear(board, meeting, Reading(day, minute), length) { result.has(day) }
  }

  var days = List<Day>()
  for day in from..until {
    if is_clear(board, meeting, Reading(day, minute), length) { days.push(day) }
  }

  days
}

fn is_clear(board: Board, meeting: Meeting, reading: Reading, length: Length) -> Bool {
  :once(start) = board.anchor_of(meeting.series).clock.resolve(reading) else return false
  board.offices.all(
    office => not meeting.includes(office.id)
      or office.judge(start, length) is not (:holiday | :weekend)
  )
}

// The same anchor dates, at the nearest half hour that strains no attendee at any of them.
pub fn for_hours(board: Board, meeting: Meeting, days: [Day]) -> Reading? {
  require not days.is_empty()

  spec now = meeting.series.target_on(days[0]).reading

  // Wherever moving the first takes the others, none needs a choice or strains anyone who attends.
  claim if result is some(to) {
    every day in days {
      landing = moves.landing(meeting.series, day, days[0], to)
      meeting.series.has_room(day, landing.day())
        and board.anchor_of(meeting.series).clock.resolve(landing) is :once(start)
        and every office in board.offices {
          not meeting.includes(office.id)
            or office.strain(office.span(start, meeting.length_on(day))) == 0
        }
    }
  }

  claim if result is some(to) { to.day() == now.day() and to.minute() % 30 == 0 }
  claim every half_hour in 0..48 {
    if suits(board, meeting, days, Reading(now.day(), half_hour * 30)) {
      result is some(to) and is_as_near(to.minute(), half_hour * 30, now.minute())
    }
  }

  current = meeting.series.target_on(days[0]).reading
  suiting = List
    .filled_by(minutes_per_day / step, i => i * step)
    .filter(minute => suits(board, meeting, days, Reading(current.day(), minute)))
  Reading(current.day(), try nearest(suiting, current.minute()))
}

fn suits(board: Board, meeting: Meeting, days: [Day], to: Reading) -> Bool {
  days.all(day => {
    landing = moves.landing(meeting.series, day, days[0], to)
    is_painless(board, meeting, landing, meeting.length_on(day))
      and meeting.series.has_room(day, landing.day())
  })
}

fn is_painless(board: Board, meeting: Meeting, reading: Reading, length: Length) -> Bool {
  :once(start) = board.anchor_of(meeting.series).clock.resolve(reading) else return false
  board.offices.all(
    office => not meeting.includes(office.id) or office.strain(office.span(start, length)) == 0
  )
}
