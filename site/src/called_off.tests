// What becomes of a date that's called off, when its series changes.
import json
import test_tabs { BrowserTab, css, open_tab }
import ./rules/board { Board, Meeting }
import ./rules/calendar { Day }
import ./rules/office { Verdict }
import ./rules/row
import ./rules/sample
import ./rules/series { Repeat, Series }
import ./steps {
  calendar_lines, enter, notes, open_with_board, plain_messages, show_week, warnings,
}

with test_tabs

// The dates that are listed as off in the year that's showing, such as "Thu 25 Dec in London".
fn dates_off(tab: BrowserTab) -> List<Text> {
  tab.texts(css(".findings p span"))
    .filter_map(it => Text(try (try it.strip_prefix("There's no meeting on ")).strip_suffix(".")))
}

// All hands is off on Wed 24 Dec 2031 in London, and the page shows 2031.
fn open_with_christmas_off() -> BrowserTab {
  tab = open_tab("/")
  tab.click("All hands")
  tab.type("Year", "2031")
  tab.click("Call it off for Christmas Day in Apia")
  tab
}

test "a meeting that's off for Christmas stays off at a new time, whichever year is showing" {
  tab = open_with_christmas_off()
  tab.type("Year", each("2027", "2031"))

  // It's still Thursday in Apia, but no longer Wednesday in London, which is the anchor.
  enter(tab, "All hands in Apia", "14:00")
  expect tab.is_visible("Every Thursday at 01:00, London time") and warnings(tab) == []
  expect plain_messages(tab).any(it => it.contains("Thu 25 Dec 2031"))
  tab.type("Year", "2031")
  expect dates_off(tab) == ["Thu 25 Dec in London"]
    and calendar_lines(tab, 2031, "DTSTART").size == 51

  tab.click("Undo")
  expect tab.is_visible("Every Wednesday at 14:00, London time")
  expect dates_off(tab) == ["Wed 24 Dec in London"]
}

test "the length that's typed with a new time decides whether a call-off has a holiday to move to" {
  tab = open_tab("/")
  enter(tab, "Shipping desk in Los Angeles", "Thu")
  tab.click("Call it off for Thanksgiving in Los Angeles")
  (typed, off) = each(("Wed 22-0:30", "Wed 24 Nov"), ("Wed 23:30-0:00", ""))
  enter(tab, "Shipping desk in Los Angeles", typed)
  expect dates_off(tab) == if off == "" { [] } else { ["{off} in Los Angeles"] }
}

test "a call-off that has moved forgets its old date" {
  tab = open_with_christmas_off()
  enter(tab, "All hands in Apia", "14:00")
  tab.click("Hold it on Thu 25 Dec")
  enter(tab, "All hands in London", "Wed 14:00")
  expect dates_off(tab) == []
    and calendar_lines(tab, 2031, "DTSTART").size == 53
    and warnings(tab) == []
}

test "a meeting that moves clear of the holiday is held, and is off again if it moves back" {
  tab = open_tab("/")
  tab.click("Call it off for King's Birthday in Auckland")
  enter(tab, "Monday kickoff in Apia", "Tue")
  expect dates_off(tab) == [] and plain_messages(tab) == []
  expect warnings(tab).map(it => it.contains("Mon 7 Jun 2027")) == [true]
  enter(tab, "Monday kickoff in Apia", "Mon")
  expect dates_off(tab) == ["Mon 7 Jun in Apia"]
}

test "a proposal on another weekday takes a call-off with it" {
  tab = open_tab("/")
  tab.type("Year", "2028")
  tab.click("Call it off for Christmas Day in Apia")
  for step in ["Fair rotation", "Use this time"] { tab.click(step) }
  expect tab.is_visible("Every Tuesday at 10:00, Apia time") and warnings(tab) == []
  expect plain_messages(tab).any(it => it.contains("Tue 26 Dec 2028"))
  expect dates_off(tab) == ["Tue 26 Dec in Apia"]
    and calendar_lines(tab, 2028, "DTSTART").size == 51
}

test "the meeting whose time is typed is held, even on the holiday" {
  tab = open_with_christmas_off()
  if each(true, false) { show_week(tab, "2031-12-22") }
  enter(tab, "All hands in Apia", "25 Dec 14:00")
  expect dates_off(tab) == [] and tab.is_visible("Call it off for Christmas Day in Apia")
  expect warnings(tab).map(it => it.contains("Wed 24 Dec 2031")) == [true]
}

test "one change can move a call-off and leave another, and the page names each" {
  tab = open_tab("/")
  tab.click("Call it off for King's Birthday in Auckland")
  tab.type("Year", "2028")
  tab.click("Call it off for Christmas Day in Apia")
  enter(tab, "Monday kickoff in Apia", "Tue")
  expect plain_messages(tab).map(it => (it.contains("Tue 26 Dec 2028"), it.contains("Jun")))
    == [(true, false)]
  expect warnings(tab).map(it => (it.contains("Mon 7 Jun 2027"), it.contains("Dec")))
    == [(true, false)]
}

test "whatever changes a series, its call-off still stands or the page says that it doesn't" {
  tab = open_tab("/")
  tab.type("Repeats", each("Every Monday", "First Monday of the month"))
  tab.click("Call it off for King's Birthday in Auckland")
  match each("time", "weekday", "repeat", "anchor", "proposal") {
    "time" => enter(tab, "Monday kickoff in Apia", "11")
    "weekday" => enter(tab, "Monday kickoff in Apia", "Tue")
    "repeat" => tab.type("Repeats", "Last Monday of the month")
    "anchor" => tab.click("Anchor Monday kickoff in Los Angeles")
    else => for step in ["Fair rotation", "Use this time"] { tab.click(step) }
  }

  stands = tab.texts(css(".findings strong")).has("Called off")
  expect warnings(tab).size == if stands { 0 } else { 1 }
  expect warnings(tab).all(it => it.contains("Mon 7 Jun 2027"))
}

fn stored_board(tab: BrowserTab) -> Board {
  json.decode<Board>(tab.stored(:local, "board") else panic("nothing is saved"))
}

fn is_marked_holiday(board: Board, meeting: Meeting, day: Day) -> Bool {
  var held = meeting
  held.series.set_called_off(day, false)
  row.row_on(board, held, day).cells.any(it => it.verdict == Verdict.holiday)
}

// The dates that should be off after a change, worked out from the rows that the page would show.
fn should_be_off(board: Board, before: Series, after: Meeting, typed: Day?) -> List<Day> {
  var dates = Set<Day>()
  for off in before.called_off {
    var date = off
    for near in off - 3..=off + 3 {
      if before.meets_on(off)
          and after.series.meets_on(near)
          and near != typed
          and is_marked_holiday(board, after, near) {
        date = near
      }
    }

    if date != typed { dates.add(date) }
  }

  dates.keys().sorted()
}

test "after any change, each call-off of any year is where the holidays put it" {
  set_time_limit(120s)
  (name, repeat) = each(
    ("Monday kickoff", Repeat.weekly),
    ("Monday kickoff", Repeat.monthly(:first)),
    ("All hands", Repeat.weekly),
    ("Finance check-in", Repeat.fortnightly),
  )

  var board = sample.board()
  position = board.meetings.find_where(it => it.name == name) else never
  var meeting: Meeting = copy board.meetings[position]
  meeting.series.set_repeat(meeting.series.day, repeat)
  for year in 2026..=2033 {
    for day in meeting.series.days_in(year) {
      meeting.series.set_called_off(day, is_marked_holiday(board, meeting, day))
    }
  }

  board.update_meeting(meeting)
  tab = open_with_board(board)
  tab.click(name)

  // Each change starts from the last, so the later ones also meet call-offs that have lapsed.
  for change in each(
    ["Mon 9", "proposal", "Mon 14", "Fri 23:30", "hour", "proposal"],
    ["Thu 14", "Wed 9", "Sun 22", "repeat", "25 Dec 2031 14:00", "Mon 7 Jun 2027 10:00"],
  ) {
    before = stored_board(tab).meetings[position].series
    match change {
      "proposal" => for step in ["Fair rotation", "One time", "Use this time"] { tab.click(step) }
      "hour" => {
        tab.click("Around the clock")
        tab.click(css(".hour:nth-of-type(2)"))
      }
      "repeat" => tab.type("Repeats", "Last {before.weekday().label} of the month")
      else => enter(tab, "{name} in Apia", change)
    }

    after = stored_board(tab).meetings[position]
    typed = if change is ("proposal" | "repeat") { none } else { some(Day(after.series.day)) }
    expect after.series != before
    expect after.series.called_off.sorted() == should_be_off(board, before, after, typed)
  }
}

test "a time that's typed in a called-off row retimes the series, and holds that date again" {
  tab = open_tab("/")
  show_week(tab, "2027-06-07")
  tab.click("Call it off for King's Birthday in Auckland")
  expect dates_off(tab) == ["Mon 7 Jun in Apia"]
  enter(tab, "Monday kickoff in Apia", "11")
  expect tab.is_visible("Every Monday at 11:00, Apia time") and dates_off(tab) == []
  expect notes(tab, 1)[..2] == ["7 Jun In hours", "7 Jun Holiday"]
}
