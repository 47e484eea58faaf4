// Undo and Redo, and how far back they reach.
import test_tabs { BrowserTab, css, open_tab }
import ./page_steps { import_sheet, open_board, open_clearing, open_roster, saved_document }
import ./rules/fixtures { three_offers, with_february }

with test_tabs

test "a deleted shift comes back with Undo, and goes again with Redo" {
  tab = open_roster()
  tab.click("Amara Okafor, Sat 13 Mar Day, offered")
  tab.click("Delete")
  expect tab.count(css(".chart .mark")) == 27
  tab.click("Undo")
  expect tab.is_visible("Amara Okafor, Sat 13 Mar Day, offered")
  tab.click("Redo")
  expect tab.count(css(".chart .mark")) == 27
}

fn nudge(tab: BrowserTab, card: Str, count: Int) {
  tab.click("Swaps")
  tab.focus(card)
  for at in 0..count {
    tab.press(if at % 2 == 0 { "right" } else { "left" })
  }
}

fn undo(tab: BrowserTab, count: Int) {
  for _ in 0..count { tab.press("ctrl+z") }
}

test "a roster that the example replaced comes back after 300 presses of an arrow key" {
  set_time_limit(5m)
  tab = open_tab("/")
  import_sheet(tab, "date,start,end,doctor\n2027-03-13,8,20,Ann\n2027-03-16,8,20,Bo")
  mine = saved_document(tab)
  tab.click("More")
  tab.click("Load the example")
  tab.click("Replace it")
  nudge(tab, "Farid Haddad, Wed 10 Mar Night", 300)
  undo(tab, 301)
  expect saved_document(tab).board.roster.doctors == ["Ann", "Bo"] and saved_document(tab) == mine
}

test "cleared shifts come back after 300 presses of an arrow key" {
  set_time_limit(5m)
  tab = open_board(with_february(three_offers()))
  before = saved_document(tab)
  open_clearing(tab)
  tab.click("Continue")
  tab.click("Clear")
  nudge(tab, "Ann, Sat 13 Mar Day", 300)
  undo(tab, 301)
  expect saved_document(tab).board.roster.shifts.size == 7 and saved_document(tab) == before
}
