// A row of the table: one date of one meeting, as every office sees it.
import ./board { Board, Meeting }
import ./calendar { Day }
import ./choice { Timing }
import ./clock { Instant, Reading }
import ./office { Length, Office, OfficeId, Verdict }
import ./series { Series }

// An office that doesn't attend has no verdict.
pub data Cell { office: OfficeId, start: Reading, end: Reading, verdict: Verdict? }

// `day` is the planned date in the anchor city. There's a cell for each office, in the board's
// order, but none at all while the meeting is undecided or called off.
pub data Row { key day: Day, timing: Timing, is_moved: Bool, cells: List<Cell> }

pub fn row_on(board: Board, meeting: Meeting, day: Day) -> Row {
  claim result.day == day and result.is_moved == meeting.series.moves.has(day)
  claim result.timing == meeting.series.timing_on(day, board.anchor_of(meeting.series).clock)
  claim if result.timing is not :at(_) { result.cells.is_empty() }

  // Every cell is the same instant, read from its own office's clock and judged by that office.
  claim if result.timing is :at(instant) {
    result.cells.size == board.offices.size and every i, office in board.offices {
      result.cells[i].office == office.id
        and result.cells[i].start == office.clock.read(instant)
        and result.cells[i].end == office.clock.read(instant.plus(meeting.length_on(day)))
        and result.cells[i].verdict
          == if meeting.includes(office.id) {
            some(office.judge(instant, meeting.length_on(day)))
          } else {
            none
          }
    }
  }

  timing = meeting.series.timing_on(day, board.anchor_of(meeting.series).clock)
  is_moved = meeting.series.moves.has(day)
  :at(instant) = timing else return Row { day, timing, is_moved, cells: [] }
  Row {
    day,
    timing,
    is_moved,
    cells: board.offices.map(office => cell_at(instant, meeting.length_on(day), meeting, office)),
  }
}

fn cell_at(instant: Instant, length: Length, meeting: Meeting, office: Office) -> Cell {
  Cell {
    office: office.id,
    start: office.clock.read(instant),
    end: office.clock.read(instant.plus(length)),
    verdict: if meeting.includes(office.id) { office.judge(instant, length) } else { none },
  }
}

pub fn rows_in(board: Board, meeting: Meeting, year: Int) -> List<Row> {
  spec days = meeting.series.days_in(year)

  // Each recurrence of the year gets its row.
  claim result.size == days.size
    and every i, day in days { result[i] == row_on(board, meeting, day) }

  meeting.series.days_in(year).map(day => row_on(board, meeting, day))
}

pub fn Row.cell(self, office: OfficeId) -> read Cell? {
  @cells.first_where(it => it.office == office)
}

// The anchor shows the time that it keeps even when there's no instant for the others to show.
pub fn Row.start_in(self, office: OfficeId, series: Series) -> Reading? {
  if @cell(office) is some(cell) { return cell.start }
  if office == series.anchor { series.target_on(@day).reading } else { none }
}

// This is none if nobody meets that day.
pub fn Row.worst(self) -> Verdict? {
  claim if result is some(worst) { @cells.any(it => it.verdict == worst) }
  claim every cell in @cells {
    if cell.verdict is some(verdict) { result is some(worst) and Int(verdict) <= Int(worst) }
  }

  @cells.filter_map(it => it.verdict).max_by(it => Int(it))
}

// A word or two on how the meeting stands for an office.
pub fn Row.status(self, office: OfficeId) -> Text {
  if @timing is :undecided { return "Not decided" }
  cell = @cell(office) else return "Called off"
  (cell.verdict else return "Not attending").label
}
