// How far back Undo reaches.
import test_tabs { BrowserTab, open_tab }
import ./rules/fixtures { three_offers, with_february }
import ./saved_boards { open_board, saved_document }

with test_tabs

fn nudge(tab: BrowserTab, card: Str, count: Int) {
  tab.click("Swaps")
  tab.focus(card)
  for at in 0..count {
    tab.press(if at % 2 == 0 { "right" } else { "left" })
  }
}

fn undo(tab: BrowserTab, count: Int) {
  for _ in 0..count { tab.press("ctrl+z") }
}

test "a roster that the example replaced comes back after 300 presses of an arrow key" {
  set_time_limit(5m)
  tab = open_tab("/")
  tab.click("Roster")
  tab.click("Import")
  tab.type("Rows", "date,start,end,doctor\n2027-03-13,8,20,Ann\n2027-03-16,8,20,Bo")
  tab.click("Import shifts")
  mine = saved_document(tab)
  tab.click("More")
  tab.click("Load the example")
  tab.click("Replace it")
  nudge(tab, "Farid Haddad, Wed 10 Mar Night", 300)
  undo(tab, 301)
  expect saved_document(tab).board.roster.doctors == ["Ann", "Bo"] and saved_document(tab) == mine
}

test "cleared shifts come back after 300 presses of an arrow key" {
  set_time_limit(5m)
  tab = open_board(with_february(three_offers()))
  before = saved_document(tab)
  tab.click("Roster")
  tab.click("Clear old shifts")
  tab.click("Continue")
  tab.click("Clear")
  nudge(tab, "Ann, Sat 13 Mar Day", 300)
  undo(tab, 301)
  expect saved_document(tab).board.roster.shifts.size == 7 and saved_document(tab) == before
}
