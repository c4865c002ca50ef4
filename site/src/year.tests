// The report “Through the year”: its picture, its findings and their buttons.
import test_tabs { BrowserTab, css, open_tab }
import ./steps { enter, notes, outlook, times }

with test_tabs

fn in_line(office: Str, selector: Str) -> Text {
  css("[aria-label='The year in {office}'] {selector}")
}

fn findings(tab: BrowserTab) -> List<Text> { tab.texts(css(".findings p")) }

test "the kickoff is on Sunday all year across the date line" {
  tab = open_tab("/")
  expect findings(tab) == [
    "Weekend in Los Angeles Every meeting, at Sun 13:00 or Sun 14:00. Monday in Apia is Sunday there.",
    "Weekend in Pago Pago Every meeting, at Sun 10:00. Monday in Apia is Sunday there.",
    "King's Birthday in Auckland The meeting on Mon 7 Jun there falls on the holiday.",
    "Labour Day in Auckland The meeting on Mon 25 Oct there falls on the holiday.",
  ]

  expect tab.count(in_line("Pago Pago", "[data-verdict=weekend]")) == 52
  expect tab.count(in_line("London", ".square")) == 0
}

test "the picture and the findings agree on when the shipping desk drifts" {
  tab = open_tab("/")
  tab.click("Shipping desk")
  expect findings(tab) == [
    "Drifts early in Auckland 25 of 52 meetings, at Wed 08:00, from 7 Apr to 22 Sep. Clocks in Auckland go back on 4 Apr.",
  ]

  // The second band is three weeks wide, which leaves no room for its weekday.
  expect tab.texts(in_line("Auckland", ".band"))
    == ["Wed 10:00", "09:00", "Wed 08:00", "Wed 09:00", "Wed 10:00"]
  expect tab.attribute(in_line("Auckland", ".band:nth-child(3)"), "style")?.contains("14 / 39")
    == true
  expect tab.count(in_line("Auckland", "[data-verdict=early]")) == 25

  // The first early square is the first of April's.
  april = tab.bounding_box(css(".strip .months span:nth-child(4)"))
  expect (april.x - tab.bounding_boxes(in_line("Auckland", "[data-verdict=early]"))[0].x).abs()
    < 1.0

  tab.click("Show the week: Drifts early in Auckland")
  expect notes(tab, 2)[1] == "7 Apr Early"
  tab.click("Auckland, Wed 29 Sep 09:00: In hours")
  expect notes(tab, 2)[1] == "29 Sep In hours"
  expect tab.name_of(in_line("Apia", ".current")) == "Apia, Wed 29 Sep 09:00: In hours"

  enter(tab, "Shipping desk in Los Angeles", "14")
  expect tab.texts(css(".findings strong")) == ["All clear"]
}

test "a meeting on a holiday can be called off, and held after all" {
  tab = open_tab("/")
  tab.click("Show the week: King's Birthday in Auckland")
  expect notes(tab, 1)[1] == "7 Jun Holiday"
  tab.click("Call it off for King's Birthday in Auckland")
  expect times(tab, "Monday kickoff") == ["Mon 10:00", "", "", "", ""]
  expect findings(tab)[3] == "Called off There's no meeting on Mon 7 Jun in Apia."
  tab.click("Hold it on Mon 7 Jun")
  expect notes(tab, 1)[1] == "7 Jun Holiday"
}

test "the year lists a repeated time to choose, and the choice can be changed" {
  tab = open_tab("/")
  tab.click("Server upgrades")
  title = "02:30 happens twice in Auckland on Sun 4 Apr"
  expect findings(tab)[0] == "{title} That meeting has no time anywhere else until you choose."
  tab.click("Choose for Sun 4 Apr")
  tab.click("The first 02:30")
  expect findings(tab)[0] == "{title} You chose the first one."
  tab.click("Change the choice for Sun 4 Apr")
  tab.click("The second 02:30")
  expect tab.is_visible("London, Sat 3 Apr 15:30: Weekend")

  tab.type("Repeats", "Last Sunday of the month")
  tab.click("Choose for Sun 26 Sep")
  tab.click("01:30, before the change")
  expect findings(tab)[0] == "02:30 is skipped in Auckland on Sun 26 Sep You chose 01:30 instead."
}

test "a choice outlasts an entry that leaves its date's time as it was" {
  tab = open_tab("/")
  tab.click("Server upgrades")
  tab.click("Choose for Sun 4 Apr")
  tab.click("The second 02:30")
  enter(tab, "Server upgrades in London", "1:30pm")
  expect findings(tab)[0]
    == "02:30 happens twice in Auckland on Sun 4 Apr You chose the second one."
}

test "another year is checked afresh" {
  tab = open_tab("/")
  tab.type("Year", "2029")
  expect tab.count(in_line("Apia", ".square")) == 53
  expect outlook(tab, 1) == "0 of 53 suit everyone"
  expect findings(tab)
    .has("New Year's Day in Apia The meeting on Mon 1 Jan there falls on the holiday.")
}

test "each row sums up its year" {
  tab = open_tab("/")

  // Finance meets on the Thursday that is a Wednesday in America, and so misses Thanksgiving.
  expect tab.texts(css(".outlook")) == [
    "0 of 52 suit everyone",
    "27 of 52 suit everyone",
    "0 of 52 suit everyone",
    "All 26 suit everyone",
    "1 date needs a choice",
  ]

  expect tab.count(css(".meeting:nth-of-type(2) .slivers [data-verdict=early]")) == 25
  expect tab.count(css(".meeting:nth-of-type(1) .slivers [data-verdict=holiday]")) == 2
  tab.click("Finance check-in")
  for office in ["Apia", "Auckland", "Los Angeles", "Pago Pago"] { tab.click("{office} attends") }
  expect outlook(tab, 4) == "Nobody meets" and findings(tab) == []
}

test "a double click calls off one date, and deletes one meeting" {
  tab = open_tab("/")
  tab.double_click("Call it off for King's Birthday in Auckland")
  expect tab.is_visible("Call it off for Labour Day in Auckland")
  tab.double_click("Delete meeting")
  expect tab.count(css(".meeting")) == 4
}

test "a choice is asked for again once an edited clock makes it another question" {
  tab = open_tab("/")
  tab.click("Server upgrades")
  tab.click("Choose for Sun 4 Apr")
  tab.click("The first 02:30")

  tab.click("Edit Auckland")
  tab.type("Work starts", "08:00")
  tab.click("Save office")
  expect findings(tab)[0] == "02:30 happens twice in Auckland on Sun 4 Apr You chose the first one."

  tab.click("Edit Auckland")
  for (label, week, month) in [("Forward", "First", "Apr"), ("Back", "Last", "Sep")] {
    tab.type("{label}: week", week)
    tab.type("{label}: month", month)
  }

  tab.click("Save office")
  title = "02:30 is skipped in Auckland on Sun 4 Apr"
  expect findings(tab)[0] == "{title} That meeting has no time anywhere else until you choose."
  tab.click("Choose for Sun 4 Apr")
  tab.click("03:30, after the change")
  tab.reload()
  tab.click("Server upgrades")
  expect findings(tab)[0] == "{title} You chose 03:30 instead."
}

test "trouble at nearly every meeting isn't called a drift, or blamed on a clock change" {
  tab = open_tab("/")
  tab.click("All hands")
  expect findings(tab)[2..4] == [
    "Night in Los Angeles 49 of 52 meetings, at Wed 06:00, from 6 Jan to 10 Mar, from 31 Mar to 27 Oct and from 10 Nov to 29 Dec.",
    "Drifts early in Los Angeles 3 of 52 meetings, at Wed 07:00, from 17 Mar to 24 Mar and on 3 Nov. Clocks in Los Angeles go forward on 14 Mar.",
  ]
}

test "the picture gives the time of every stretch, however short, at any width" {
  tab = open_tab("/")
  tab.resize(each(340, 660, 910, 1280), 800)
  tab.click("All hands")
  expect tab.texts(css("[aria-label='Short stretches in Los Angeles'] li"))
    == ["Wed 07:00 from 17 Mar to 24 Mar and on 3 Nov"]
  expect tab.texts(css("[aria-label='Short stretches in Auckland'] li"))
    == ["Thu 02:00 on 1 Apr and from 30 Sep to 28 Oct"]
  expect tab.count(css(".short-bands")) == 2

  // The three long stretches still have their own labels.
  expect tab.texts(in_line("Los Angeles", ".band")).count(it => it.ends_with("06:00")) == 3
}
