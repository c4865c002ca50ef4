// Getting round the page with Tab.
import test_tabs { BrowserTab, open_tab }
import ./rules/helpers { board_with, weekly }
import ./steps { meeting_names, open_with_board }

with test_tabs

fn tab_to(tab: BrowserTab, target: Str) {
  for _ in 0..100 {
    if tab.is_focused(target) { return }
    tab.press("tab")
  }

  panic("Tab never got there")
}

test "a meeting stays selected while Tab goes through the rows below it" {
  set_time_limit(120s)
  tab = open_tab("/")
  tab.press_in("Finance check-in", "enter")
  tab_to(tab, "Delete meeting")
  tab.press("enter")
  expect meeting_names(tab) == ["Monday kickoff", "Shipping desk", "All hands", "Server upgrades"]
}

test "Tab reaches the details of whichever meeting was last pressed or typed in" {
  name = each("Call", "Budget", "Hiring", "Sales")
  is_typed_in = each(false, true)

  var board = board_with([:apia, :pago_pago], "2027-01-12 10:00")
  for other in ["Budget", "Hiring", "Sales"] {
    board.add_meeting(other, weekly(board.offices[0].id, "2027-01-13 10:00"))
  }

  tab = open_with_board(board)
  tab.click(if name == "Budget" { "Hiring" } else { "Budget" })
  if is_typed_in { tab.type("{name} in Pago Pago", "11") } else { tab.press_in(name, "enter") }
  tab_to(tab, "Name of a new meeting")
  expect tab.value("Name") == name
}
