// Steps and questions that the page tests share.
import test_tabs { BrowserTab, css }

pub fn enter(tab: BrowserTab, field: Str, text: Str) {
  tab.type(field, text)
  tab.press("enter")
}

pub fn open_file(tab: BrowserTab, contents: [u8]) {
  tab.add_file("table.json", "application/json", contents)
  tab.type(css("input[type=file]"), "table.json")
}

// What a meeting's row has in each office's column.
pub fn times(tab: BrowserTab, meeting: Str) -> List<Text> {
  tab.texts(css("th.office strong")).map(office => tab.value("{meeting} in {office}"))
}

// The dates and verdicts in a row of the table, which are counted from 1.
pub fn notes(tab: BrowserTab, row: Int) -> List<Text> {
  tab.texts(css(".meeting:nth-of-type({row}) .time small"))
}

// The ends in a row of the table, such as "until 17:30".
pub fn ends(tab: BrowserTab, row: Int) -> List<Text> {
  tab.texts(css(".meeting:nth-of-type({row}) .until")).filter(it => not it.is_empty())
}

// A meeting's start and end in an office's column, as in "Wed 23:00 until Thu 00:00".
pub fn range(tab: BrowserTab, meeting: Str, office: Str) -> Text {
  row = tab.texts(css(".meeting .name")).find(Text(meeting)) else panic("no such meeting")
  column = tab.texts(css("th.office strong")).find(Text(office)) else panic("no such office")
  "{tab.value("{meeting} in {office}")} {ends(tab, row + 1)[column]}"
}

// What the selected meeting's Length says.
pub fn length(tab: BrowserTab) -> Text {
  tab.texts(css(".settings label:nth-of-type(3) option:checked")).join("")
}

// The lines of the selected meeting's calendar file that have this label, such as "UID".
pub fn calendar_lines(tab: BrowserTab, year: Int, label: Str) -> List<Text> {
  tab.click("Download {year} as a calendar")
  downloaded(tab, label)
}

pub fn downloaded(tab: BrowserTab, label: Str) -> List<Text> {
  (tab.downloads().last() else panic("no file")).body.utf8_lossy()
    .lines()
    .filter_map(line => Text(try line.strip_prefix("{label}:")))
}

// What the report says of each entry of moved meetings.
pub fn entries(tab: BrowserTab) -> List<Text> {
  tab.texts(css(".findings p")).filter_map(it => Text(try it.strip_prefix("Moved ")))
}

// The row that's shown before a move is confirmed, as in "Tue 10:00, 8 Jun In hours".
pub fn new_time(tab: BrowserTab, office: Str) -> Text {
  column = tab.texts(css(".cell strong")).find(Text(office)) else panic("no such office")
  "{tab.value("New time in {office}")}, {tab.texts(css(".cell small"))[column]}"
}
