// The question that's asked before another table takes this one's place.
import json
import test_tabs { BrowserTab, css, open_tab }
import ./rules/board { Board }
import ./steps { add_office, enter, meeting_names, open_file }

with test_tabs

fn choose(tab: BrowserTab, item: Str) {
  tab.click("More")
  tab.click(item)
}

fn is_asking(tab: BrowserTab) -> Bool { tab.is_visible("Replace the table") }

fn meetings(tab: BrowserTab) -> Int { tab.count(css(".meeting")) }

fn delete_all_hands(tab: BrowserTab) {
  tab.click("All hands")
  tab.click("Delete meeting")
}

test "an empty table asks before it replaces one that was changed, and offers to save it" {
  tab = open_tab("/")
  delete_all_hands(tab)
  choose(tab, "Start an empty table")
  expect tab.has_text(css("dialog"), "your 5 offices and 4 meetings") and tab.is_focused("Cancel")
  tab.press("escape")
  expect not is_asking(tab)
  tab.reload()
  expect tab.count(css("th.office")) == 5 and meetings(tab) == 4

  choose(tab, "Start an empty table")
  tab.click("Save them to a file")
  expect json.decode<Board>(tab.downloads()[0].body.utf8_lossy()).meetings.map(it => it.name)
    == ["Monday kickoff", "Shipping desk", "Finance check-in", "Server upgrades"]
  expect is_asking(tab)
  tab.click("Replace the table")
  expect tab.is_visible("Add the first office") and not is_asking(tab)
  tab.click("Undo")
  expect meetings(tab) == 4
}

test "nothing is asked about the example, an empty table or a file that isn't a table" {
  tab = open_tab("/")
  tab.click("Save to a file")
  choose(tab, "Start an empty table")
  expect tab.is_visible("Add the first office") and not is_asking(tab)
  choose(tab, "Show the example")
  expect meetings(tab) == 5 and not is_asking(tab)

  delete_all_hands(tab)
  open_file(tab, "\{}".bytes)
  expect tab.is_visible("table.json isn't a table that this page saved.") and not is_asking(tab)
  open_file(tab, tab.downloads()[0].body)
  expect is_asking(tab) and meetings(tab) == 4
  tab.click("Replace the table")
  expect meetings(tab) == 5
}

test "whatever was entered, and whatever would replace it, it stays saved until a yes" {
  set_time_limit(120s)
  tab = open_tab("/")
  tab.click("Save to a file")
  match each("time", "call-off", "office", "only an office", "other tab") {
    "time" => enter(tab, "Monday kickoff in Apia", "11")
    "call-off" => tab.click("Call it off for King's Birthday in Auckland")
    "office" => {
      tab.click("Edit London")
      tab.type("Office name", "Leeds")
      tab.click("Save office")
    }
    "only an office" => {
      choose(tab, "Start an empty table")
      add_office(tab, "Suva", button: "Add the first office")
    }
    else => enter(open_tab("/"), "Name", "Kickoff")
  }

  entered = tab.stored(:local, "board")
  way = each("Start an empty table", "Show the example", "file")
  for answer in ["escape", "enter", "Cancel", "reload", "Replace the table"] {
    if way == "file" { open_file(tab, tab.downloads()[0].body) } else { choose(tab, way) }
    expect tab.stored(:local, "board") == entered and is_asking(tab)
    match answer {
      "escape" | "enter" => tab.press(answer)
      "reload" => tab.reload()
      else => tab.click(answer)
    }

    expect (tab.stored(:local, "board") == entered) == (answer != "Replace the table")
    expect not is_asking(tab)
  }

  expect meetings(tab) == if way == "Start an empty table" { 0 } else { 5 }
}

test "a table that has been put back as the example, or emptied by hand, isn't asked about" {
  tab = open_tab("/")
  enter(tab, "New meeting in Apia", "9")
  tab.click("Delete meeting")
  choose(tab, "Start an empty table")
  add_office(tab, "Suva", button: "Add the first office")
  for step in ["Edit Suva", "Remove this office"] { tab.click(step) }
  choose(tab, "Show the example")
  expect meetings(tab) == 5 and not is_asking(tab)
}

test "the question follows what another tab does meanwhile, and says that it has" {
  (tab, other) = (open_tab("/"), open_tab("/"))
  delete_all_hands(tab)
  choose(tab, "Show the example")
  tab.press("ctrl+z")
  expect meetings(tab) == 4 and not tab.has_text(css("dialog"), "changed in another tab")
  enter(other, "New meeting in Apia", "9")
  expect tab.has_text(css("dialog"), "your 5 offices and 5 meetings")
  expect tab.has_text(css("dialog"), "changed in another tab")
  tab.click("Replace the table")
  tab.click("Undo")
  expect meeting_names(other).last() == "Meeting"
}
