// Steps and questions that the page tests share.
import test_tabs { BrowserTab, css }

pub fn enter(tab: BrowserTab, field: Str, text: Str) {
  tab.type(field, text)
  tab.press("enter")
}

pub fn open_file(tab: BrowserTab, contents: [u8]) {
  tab.add_file("table.json", "application/json", contents)
  tab.type(css("input[type=file]"), "table.json")
}

// What a meeting's row has in each office's column.
pub fn times(tab: BrowserTab, meeting: Str) -> List<Text> {
  tab.texts(css("th.office strong")).map(office => tab.value("{meeting} in {office}"))
}

// The dates and verdicts in a row of the table, which are counted from 1.
pub fn notes(tab: BrowserTab, row: Int) -> List<Text> {
  tab.texts(css(".meeting:nth-of-type({row}) .time small"))
}
