// Steps and questions that the page tests share. The page's clock starts on Monday 1 March 2027,
// and it opens on the example, whose columns are Apia, Auckland, London, Los Angeles and Pago Pago.
import json
import test_tabs { BrowserTab, css, open_tab }
import ./rules/board { Board }
import ./rules/calendar
import ./rules/helpers { day }

// The page takes it up as it would another tab's change, so there's nothing to undo.
pub fn open_with_board(board: Board) -> BrowserTab {
  tab = open_tab("/")
  store_board(tab, board)
  tab
}

pub fn store_board(tab: BrowserTab, board: Board) { tab.store(:local, "board", json.encode(board)) }

// Opens the page afresh on text that an older version, or someone's hand, has left in the browser.
pub fn reload_with(tab: BrowserTab, saved: Str) {
  tab.store(:local, "board", saved)
  tab.reload()
}

// Slides to the week that begins on a Monday such as "2027-06-07". The slider only has the weeks of
// the year that's showing, the first of which may begin in December.
pub fn show_week(tab: BrowserTab, monday: Str) {
  year = tab.value("Year").to_int() else never
  days = day(monday) - calendar.monday_of(calendar.year_start(year))
  expect days % 7 == 0 and 0 <= days / 7 <= 53
  tab.type("Week of the year", "{days / 7}")
}

pub fn enter(tab: BrowserTab, field: Str, text: Str) {
  tab.type(field, text)
  tab.press("enter")
}

pub fn open_file(tab: BrowserTab, contents: [u8]) {
  tab.add_file("table.json", "application/json", contents)
  tab.type(css("input[type=file]"), "table.json")
}

// Picks a listed city, which fills in the rest of the form.
pub fn add_office(tab: BrowserTab, city: Str, button: Str = "Add office") {
  tab.click(button)
  enter(tab, "Office name", city)
  tab.click("Save office")
}

// Every message that's showing at the foot of the page, of whatever kind.
pub fn messages(tab: BrowserTab) -> List<Text> { messages_with(tab, "[data-kind]") }

pub fn warnings(tab: BrowserTab) -> List<Text> { messages_with(tab, "[data-kind=warning]") }

// Those that aren't a warning, an error or a success.
pub fn plain_messages(tab: BrowserTab) -> List<Text> { messages_with(tab, "[data-kind=info]") }

// Each ends with its close button, which isn't part of what it says.
fn messages_with(tab: BrowserTab, selector: Str) -> List<Text> {
  tab.texts(css(".toasts {selector}")).map(it => it.replace(" ×", ""))
}

pub fn columns(tab: BrowserTab) -> List<Text> { tab.texts(css("th.office strong")) }

pub fn meeting_names(tab: BrowserTab) -> List<Text> { tab.texts(css(".meeting .name")) }

// What a meeting's row has in each office's column.
pub fn times(tab: BrowserTab, meeting: Str) -> List<Text> {
  columns(tab).map(office => tab.value("{meeting} in {office}"))
}

// The dates and verdicts in a row of the table, which are counted from 1.
pub fn notes(tab: BrowserTab, row: Int) -> List<Text> {
  tab.texts(css(".meeting:nth-of-type({row}) .time small"))
}

// The ends in a row of the table, such as "until 17:30".
pub fn ends(tab: BrowserTab, row: Int) -> List<Text> {
  tab.texts(css(".meeting:nth-of-type({row}) .until")).filter(it => not it.is_empty())
}

// What a row of the table says of its year, such as "27 of 52 suit everyone".
pub fn outlook(tab: BrowserTab, row: Int) -> Text { tab.texts(css(".outlook"))[row - 1] }

// A meeting's start and end in an office's column, as in "Wed 23:00 until Thu 00:00".
pub fn range(tab: BrowserTab, meeting: Str, office: Str) -> Text {
  row = meeting_names(tab).find(Text(meeting)) else panic("no such meeting")
  column = columns(tab).find(Text(office)) else panic("no such office")
  "{tab.value("{meeting} in {office}")} {ends(tab, row + 1)[column]}"
}

// What the selected meeting's Length says.
pub fn length(tab: BrowserTab) -> Text {
  tab.texts(css(".settings label:nth-of-type(3) option:checked")).join("")
}

// The lines of the selected meeting's calendar file that have this label, such as "UID".
pub fn calendar_lines(tab: BrowserTab, year: Int, label: Str) -> List<Text> {
  tab.click("Download {year} as a calendar")
  downloaded(tab, label)
}

pub fn downloaded(tab: BrowserTab, label: Str) -> List<Text> {
  (tab.downloads().last() else panic("no file")).body.utf8_lossy()
    .lines()
    .filter_map(line => Text(try line.strip_prefix("{label}:")))
}

// What the report says of each entry of moved meetings.
pub fn entries(tab: BrowserTab) -> List<Text> {
  tab.texts(css(".findings p")).filter_map(it => Text(try it.strip_prefix("Moved ")))
}

// The row that's shown before a move is confirmed, as in "Tue 10:00, 8 Jun In hours".
pub fn new_time(tab: BrowserTab, office: Str) -> Text {
  column = tab.texts(css(".cell strong")).find(Text(office)) else panic("no such office")
  "{tab.value("New time in {office}")}, {tab.texts(css(".cell small"))[column]}"
}

// Opens the move dialog on some of a meeting's planned dates, such as "Mon 7 Jun".
pub fn pick_dates(tab: BrowserTab, meeting: Str, from: Str, through: Str? = none) {
  tab.click(meeting)
  tab.click("Move or call off dates")
  tab.type("From", from)
  if through is some(last) { tab.type("Through", last) }
}
