// The report “Fair rotation”, and series that rotate.
import test_tabs { BrowserTab, css, open_tab }
import ./steps { enter, times }

with test_tabs

fn open_rotation(meeting: Str) -> BrowserTab {
  tab = open_tab("/")
  tab.click(meeting)
  tab.click("Fair rotation")
  tab
}

// Returns All hands' time in London for this week and the next three.
fn next_four(tab: BrowserTab) -> List<Text> {
  tab.click("Today")
  List.filled_by(4, _ => {
    time = times(tab, "All hands")[2]
    tab.click("Next week")
    time
  })
}

test "the chart has each office's strain, now and as proposed" {
  tab = open_rotation("All hands")

  // Apia has 21 calls at 03:00, which are 14 hours each, and 31 at 02:00, which are 17.
  expect tab.texts(css("dd .now"))[0] == "Now: 15 h 48 min 52 night"
  expect tab.texts(css("dd .now"))[2] == "Now: None"

  // London would have 18 calls at 07:00, 17 at 18:00 and 17 at 21:00, of 2, 2 and 5 hours.
  expect tab.is_visible("Every Wednesday at 07:00, 18:00 and 21:00 in turn, London time")
  expect tab.texts(css("dd .proposed"))[2] == "Proposed: 2 h 59 min 18 early, 34 late"
  expect tab.texts(css(".turn:nth-child(2) div")) == [
    "Apia Wed 20:00",
    "Auckland Wed 20:00",
    "London Wed 07:00",
    "Los Angeles Tue 23:00",
    "Pago Pago Tue 20:00",
  ]

  // At 19:00 in London, Auckland has 21 calls of 1 hour's strain, 6 of 2 hours and 25 of 5.
  expect tab.texts(css(".plan"))[0] == "One time Worst strain 3 h 3 min"
  tab.click("One time")
  expect tab.texts(css("dd .proposed"))[2] == "Proposed: 3 h 52 late"
  bar = tab.bounding_box(css("dd:nth-of-type(3) .proposed i")).width - 2.0
  longest = tab.bounding_box(css("dd:nth-of-type(1) .now i")).width - 2.0
  expect (bar / longest - 180.0 / 948.0).abs() < 0.01
}

test "the chart follows the meeting's length" {
  tab = open_rotation("Shipping desk")
  expect tab.texts(css("dd .now"))[2] == "Now: None"

  // Four hours from 14:00 end an hour after work in Los Angeles.
  enter(tab, "Shipping desk in Los Angeles", "14")
  tab.type("Length", "4 h")
  expect tab.texts(css("dd .now"))[2] == "Now: 1 h 52 late"
}

test "a rotation that's accepted takes its turns week by week, until it's ended" {
  tab = open_rotation("All hands")
  tab.click("Use this rotation")
  expect tab.is_visible("Every Wednesday, in 3 turns") and tab.is_visible(css(".strip"))
  expect next_four(tab) == ["Wed 21:00", "Wed 07:00", "Wed 18:00", "Wed 21:00"]

  enter(tab, "All hands in London", "7:30")
  expect next_four(tab) == ["Wed 21:00", "Wed 07:30", "Wed 18:00", "Wed 21:00"]

  tab.click("Fair rotation")
  tab.click("End the rotation, and keep 07:30")
  expect next_four(tab).all(time => time == "Wed 07:30")
}

test "the plan that's accepted is the one that was chosen" {
  tab = open_rotation("All hands")
  tab.click("One time")
  tab.click("Use this time")
  expect next_four(tab).all(time => time == "Wed 19:00")
}

test "a click on an hour moves the turn that's showing, and ending a rotation keeps that turn" {
  tab = open_rotation("All hands")
  tab.click("Use this rotation")
  tab.click("Around the clock")
  tab.click(css(".hour:nth-of-type(23)"))
  expect next_four(tab) == ["Wed 22:00", "Wed 07:00", "Wed 18:00", "Wed 22:00"]

  tab.click("Fair rotation")
  tab.click("End the rotation, and keep 07:00")
  expect next_four(tab).all(time => time == "Wed 07:00")
}

test "strain and proposals are for the year that's showing" {
  tab = open_rotation("All hands")
  tab.type("Year", "2031")

  // Of 53 Wednesdays, 23 are at 03:00 in Apia, which is 14 hours, and 30 at 02:00, which is 17.
  // Two of them are holidays there, and so aren't tallied as night.
  expect tab.texts(css("dd .now"))[0] == "Now: 15 h 42 min 51 night"

  // London would have 18 calls at 07:00, 18 at 18:00 and 17 at 21:00, of 2, 2 and 5 hours. The
  // first is on New Year's Day.
  expect tab.texts(css("dd .proposed"))[2] == "Proposed: 2 h 58 min 17 early, 35 late"
}

test "a date that was called off stays off when a rotation is accepted" {
  tab = open_tab("/")
  tab.click("All hands")
  tab.type("Year", "2030")
  tab.click("Call it off for Christmas Day in London")
  tab.click("Fair rotation")
  tab.click("Use this rotation")
  expect tab.is_visible("There's no meeting on Wed 25 Dec in London.")
}

test "the page says so when one turn takes the others to another weekday" {
  tab = open_rotation("All hands")
  tab.click("Use this rotation")
  enter(tab, "All hands in Apia", "14:00")
  expect tab.has_text(css(".toasts"), "every turn is now on Thursday")
  expect next_four(tab)[..2] == ["Thu 01:00", "Thu 07:00"]
}

test "a wrong weekday needs only a new day, after which there's nothing to share" {
  tab = open_rotation("Monday kickoff")
  expect tab.texts(css(".plan")) == ["One time Suits everyone"]
  tab.click("Use this time")
  expect times(tab, "Monday kickoff")
    == ["Tue 10:00", "Tue 10:00", "Mon 21:00", "Mon 13:00", "Mon 10:00"]
  tab.click("Fair rotation")
  expect tab.has_text(css(".contents"), "There's nothing to share out.")
}

test "the proposal follows who attends, down to nobody" {
  tab = open_rotation("Server upgrades")
  expect tab.texts(css("dt")) == ["Auckland", "London"]
  tab.click("London attends")
  expect tab.is_visible("First Monday of the month at 09:00, Auckland time")
  tab.click("Auckland attends")
  expect tab.texts(css("dt")) == [] and not tab.is_visible("Use this time")
}

test "a rotation that's made fortnightly keeps the time that's showing, and its turns' order" {
  tab = open_rotation("All hands")
  tab.click("Use this rotation")
  tab.type("Repeats", "Every other Wednesday")
  expect next_four(tab) == ["Wed 21:00", "Wed 07:00", "Wed 07:00", "Wed 18:00"]
}

test "once the best single time is accepted, the page says that it has found no easier plan" {
  tab = open_rotation("All hands")
  for step in ["One time", "Use this time", "Fair rotation"] { tab.click(step) }
  expect tab.is_visible("No plan was found that's easier on the worst-off office than this one.")
}
