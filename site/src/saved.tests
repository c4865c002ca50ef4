// Saving in the browser, Undo and two tabs.
import test_tabs { open_tab }
import ./steps { enter, meeting_names, messages, reload_with, show_week, times }

with test_tabs

// As the first version of the page saved it, with the second 02:30 picked for 4 April 2027.
const old_board: [u8] = embed "first_version.json"

test "changes are undone and redone one at a time, and an entry that changes nothing isn't one" {
  tab = open_tab("/")
  expect tab.is_disabled("Undo")
  for typed in ["11", "12", "noon"] { enter(tab, "Monday kickoff in Apia", typed) }
  tab.click("Undo")
  expect times(tab, "Monday kickoff")[0] == "Mon 11:00"
  tab.press("ctrl+z")
  expect times(tab, "Monday kickoff")[0] == "Mon 10:00" and tab.is_disabled("Undo")
  tab.click("Redo")
  tab.reload()
  expect times(tab, "Monday kickoff")[0] == "Mon 11:00"
}

test "two tabs keep each other's changes, and Undo can't erase the other's" {
  (first, second) = (open_tab("/"), open_tab("/"))
  enter(first, "Monday kickoff in Apia", "11")
  first.type("Shipping desk in Apia", "12")
  enter(second, "All hands in London", "20")
  expect first.is_disabled("Undo")
  first.press("enter")
  for tab in [first, second] {
    expect ["Monday kickoff", "Shipping desk", "All hands"].map(name => times(tab, name)[0])
      == ["Mon 11:00", "Wed 12:00", "Thu 09:00"]
  }
}

test "a question is withdrawn if another tab changes what it was about" {
  (first, second) = (open_tab("/"), open_tab("/"))
  first.click("Server upgrades")
  first.click("Choose for Sun 4 Apr")
  expect first.is_visible("The first 02:30")
  enter(second, "Server upgrades in Auckland", "2:45")
  expect not first.is_visible("The first 02:30") and not first.is_visible("The first 02:45")
  expect first.is_visible("1 date needs a choice")
}

test "a pick that the first version saved is still followed, and outlasts the next save" {
  tab = open_tab("/")
  reload_with(tab, old_board.utf8_lossy())
  enter(tab, "Name", "Patching")
  tab.reload()
  show_week(tab, "2027-03-29")
  expect times(tab, "Patching") == ["Sun 02:30", "Sat 14:30"]
}

test "the keys put a deleted meeting back in its row, and delete it again" {
  tab = open_tab("/")
  tab.click("Shipping desk")
  tab.click("Delete meeting")
  expect messages(tab) == ["Deleted Shipping desk. Undo brings it back."]
  others: List<Text> = ["Monday kickoff", "All hands", "Finance check-in", "Server upgrades"]
  expect meeting_names(tab) == others

  tab.press("ctrl+z")
  expect meeting_names(tab) == others[..1] + ["Shipping desk"] + others[1..]
  tab.press("ctrl+shift+z")
  expect meeting_names(tab) == others
}
