// Selecting, naming and deleting a meeting, and its other settings.
import test_tabs { css, open_tab }
import ./steps { enter, meeting_names, notes }

with test_tabs

test "a meeting is selected by its name or by any of its cells" {
  tab = open_tab("/")
  tab.click("All hands")
  expect tab.is_visible("Every Wednesday at 14:00, London time")
  tab.click("Shipping desk in Apia")
  expect tab.is_visible("Every Tuesday at 13:00, Los Angeles time")
    and tab.value("Name") == "Shipping desk"
}

test "a name that's half typed goes to its own meeting, and a blank one is turned down" {
  tab = open_tab("/")
  tab.type("Name", " Kickoff ")
  tab.click("All hands")
  enter(tab, "Name", " ")
  expect meeting_names(tab)[..3] == ["Kickoff", "Shipping desk", "All hands"]
  expect tab.value("Name") == "All hands"
}

test "the length, the repeat and who attends all change the row" {
  tab = open_tab("/")
  tab.click("Shipping desk")
  tab.type("Length", "4 h")
  tab.click("London attends")
  tab.click("Pago Pago attends")
  expect notes(tab, 2)[2..] == ["2 Mar Night", "2 Mar In hours", "2 Mar Not attending"]

  tab.click("Next week")
  tab.type("Repeats", "Every other Tuesday")
  expect notes(tab, 2)[3] == "9 Mar In hours"
  tab.click("Next week")
  expect notes(tab, 2)[3] == "23 Mar In hours"
  tab.type("Repeats", "Last Tuesday of the month")
  expect notes(tab, 2)[3] == "30 Mar In hours"
}

test "every meeting can be deleted, and brought back" {
  tab = open_tab("/")
  for _ in 0..5 { tab.click("Delete meeting") }
  expect tab.count(css(".meeting")) == 0 and not tab.is_visible("Delete meeting")
  tab.click("Undo")
  expect meeting_names(tab) == ["Server upgrades"]
}

test "a long name moves nothing, so the click that ends it lands where it was aimed" {
  tab = open_tab("/")
  targets = [css(".time"), css(".square")]
  before = targets.map(target => tab.bounding_boxes(target).map(box => box.x))
  enter(tab, "Name", "A very long name for a meeting that goes on and on and on")
  expect targets.map(target => tab.bounding_boxes(target).map(box => box.x)) == before
}

test "a name that gets shorter can still be clicked as its entry ends" {
  tab = open_tab("/")
  tab.click("Name")  // This scrolls the page, so it comes before anything is measured.
  before = tab.bounding_box("Monday kickoff")
  enter(tab, "Name", "-1")
  expect tab.bounding_box(css(".selected .name")) == before
}
