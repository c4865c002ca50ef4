// Saving and opening the table as a file, and downloading a calendar.
import test_tabs { css, open_tab }
import ./steps { add_office, enter, open_file, reload_with, times }

with test_tabs

test "a saved file opens in another browser, and a wrong one changes nothing" {
  tab = open_tab("/")
  enter(tab, "Monday kickoff in Apia", "Tue 11")
  tab.click("Save to a file")

  other = open_tab("/", browser: "other")
  open_file(other, "[1, 2]".bytes)
  expect other.is_visible("table.json isn't a table that this page saved.")
    and other.is_disabled("Undo")
  open_file(other, tab.downloads()[0].body)
  expect times(other, "Monday kickoff")[0] == "Tue 11:00"
  other.click("Undo")
  expect times(other, "Monday kickoff")[0] == "Mon 10:00"
}

test "another program's JSON isn't opened as an empty table" {
  tab = open_tab("/")
  open_file(tab, `{"name": "budget", "version": "1.0"}`.bytes)
  expect tab.is_visible("table.json isn't a table that this page saved.")
  expect tab.count(css(".meeting")) == 5
}

test "a file with an impossible date called off can still be given a new anchor" {
  tab = open_tab("/")
  tab.click("Save to a file")
  text = tab.downloads()[0].body.utf8_lossy()
  open_file(tab, text.replace(`"called_off":[]`, "\"called_off\":[{Int.max_value()}]").bytes)
  expect tab.has_text(css(".toasts"), "Opened table.json.")
  tab.click("Anchor Shipping desk in Apia")
  expect tab.is_visible("Every Wednesday at 10:00, Apia time")
}

test "a calendar has each date in UTC, once every choice is made" {
  tab = open_tab("/")
  tab.click("Server upgrades")
  tab.click("Download 2027 as a calendar")
  expect tab.downloads().is_empty()
  tab.click("The first 02:30")
  tab.click("Download 2027 as a calendar")

  file = tab.downloads()[0]
  lines = file.body.utf8_lossy().lines()
  starts = lines.filter_map(line => line.strip_prefix("DTSTART:"))
  expect file.name == "Server upgrades 2027.ics" and starts.size == 12
  expect starts[2..5] == ["20270306T133000Z", "20270403T133000Z", "20270501T143000Z"]
  expect lines.has("DTEND:20270403T143000Z") and lines.has("SUMMARY:Server upgrades")
}

test "a calendar is for the year that's showing, with the meeting's length and no date that's off" {
  tab = open_tab("/")
  tab.type("Year", "2029")
  tab.type("Length", "1 h 30 min")
  tab.click("Call it off for New Year's Day in Apia")
  tab.click("Download 2029 as a calendar")

  // The first Monday that's left is 8 January, and Apia is 13 hours ahead.
  lines = tab.downloads()[0].body.utf8_lossy().lines()
  expect lines.count(line => line == "BEGIN:VEVENT") == 52
  expect lines[6..8] == ["DTSTART:20290107T210000Z", "DTEND:20290107T223000Z"]
}

test "an empty table leads through a first office to a first meeting" {
  tab = open_tab("/")
  tab.click("More")
  tab.click("Start an empty table")
  tab.reload()
  add_office(tab, "Suva", button: "Add the first office")
  expect tab.has_text(css("main"), "No meetings yet")
  enter(tab, "New meeting in Suva", "Fri 9")
  expect times(tab, "Meeting") == ["Fri 09:00"] and not tab.has_text(css("main"), "No meetings yet")

  tab.click("More")
  tab.click("Show the example")
  tab.click("Replace the table")
  expect tab.count(css(".meeting")) == 5
}

test "saved text that can't be read gives the example, and says so" {
  tab = open_tab("/")
  expect not tab.is_visible(css(".alert"))
  reload_with(tab, "nonsense")
  expect tab.count(css(".meeting")) == 5 and tab.has_text(css(".alert"), "couldn't be read")
}
