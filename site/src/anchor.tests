// Giving a series another anchor city.
import test_tabs { css, open_tab }
import ./steps { messages, notes, outlook, show_week, times }

with test_tabs

test "a new anchor leaves this week alone, and keeps its own time from then on" {
  tab = open_tab("/")
  tab.click("Anchor Monday kickoff in Los Angeles")
  expect times(tab, "Monday kickoff")
    == ["Mon 10:00", "Mon 10:00", "Sun 21:00", "Sun 13:00", "Sun 10:00"]
  show_week(tab, "2027-06-28")
  expect times(tab, "Monday kickoff")
    == ["Mon 09:00", "Mon 08:00", "Sun 21:00", "Sun 13:00", "Sun 09:00"]
}

test "a new anchor in the summer takes the time that's showing then" {
  tab = open_tab("/")
  show_week(tab, "2027-06-28")
  tab.click("Anchor Monday kickoff in Los Angeles")
  expect tab.is_visible("Every Sunday at 14:00, Los Angeles time")
}

test "a monthly series is refused an anchor where it has another date, and takes one with the same" {
  tab = open_tab("/")
  tab.type("Repeats", "First Monday of the month")
  tab.reload()
  tab.click("Anchor Monday kickoff in Los Angeles")
  expect tab.is_visible("First Monday of the month at 10:00, Apia time") and tab.is_disabled("Undo")
  expect tab.is_visible(
    "Monday kickoff still keeps Apia time. It's on Monday there but Sunday in Los Angeles, so the other months' dates would move. To change its anchor, make the series weekly first."
  )

  for (week, note) in [("2027-05-31", "7 Jun In hours"), ("2027-08-30", "6 Sep In hours")] {
    show_week(tab, week)
    expect notes(tab, 1)[0] == note
  }

  tab.click("Today")
  tab.click("Anchor Monday kickoff in Auckland")
  expect tab.is_visible("First Monday of the month at 10:00, Auckland time")
}

test "only a monthly series is refused an anchor across the date line" {
  tab = open_tab("/")
  expect times(tab, "Server upgrades")[1..3] == ["Sun 02:30", "Sat 13:30"]
  tab.click("Anchor Server upgrades in London")
  expect tab.is_visible("First Sunday of the month at 02:30, Auckland time")
  expect tab.has_text(css(".toasts"), "Sunday there but Saturday in London")
    and tab.is_disabled("Undo")

  tab.type("Repeats", "Every Sunday")
  tab.click("Anchor Server upgrades in London")
  expect tab.is_visible("Every Saturday at 13:30, London time")
  tab.click("Anchor Monday kickoff in Los Angeles")
  expect tab.is_visible("Every Sunday at 13:00, Los Angeles time")
  tab.click("Anchor Finance check-in in Los Angeles")
  expect tab.is_visible("Every other Wednesday at 14:00, Los Angeles time")
}

test "anchoring the shipping desk in Auckland mends its drift there, and Los Angeles shifts" {
  tab = open_tab("/")
  tab.click("Anchor Shipping desk in Auckland")
  expect messages(tab) == ["Shipping desk now keeps Auckland time: Every Wednesday at 10:00."]
  expect outlook(tab, 2) == "All 52 suit everyone"
  show_week(tab, "2027-06-07")
  expect tab.value("Shipping desk in Los Angeles") == "Tue 15:00"
}
