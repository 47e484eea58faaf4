// What the page asks and keeps when a roster is replaced.
import test_tabs { BrowserTab, css, open_tab, role, wait }
import ./page_steps {
  add_doctors, open_board, open_roster, paste_sheet, question, replace_box, saved_document,
  set_rest,
}
import ./rules/fixtures { board_of, limited, shift_on, two_traded }
import ./rules/limits { Limits }

with test_tabs

type Replacement = empty | imported | example

fn ask_to_replace(tab: BrowserTab, replacement: Replacement) {
  if replacement is :imported {
    paste_sheet(tab, "date,start,end,doctor\n2027-04-13,8,20,Cy")
    if not tab.is_checked(replace_box) { tab.click(replace_box) }
    tab.click("Import shifts")
  } else {
    tab.click("More")
    tab.click(if replacement is :empty { "Start an empty roster" } else { "Load the example" })
  }
}

test "the example doesn't replace someone's own roster without asking" {
  tab = open_roster()
  add_doctors(tab, "Ann")
  expect tab.count(css(".notice")) == 0
  tab.click("More")
  tab.click("Load the example")
  tab.click("Cancel")
  expect tab.count(css("tbody tr")) == 9
  tab.click("More")
  tab.click("Load the example")
  tab.click("Replace it")
  expect tab.count(css(".offer")) == 10 and tab.count(css(".notice")) == 1
}

test "the example's accepted rings aren't replaced without asking" {
  tab = open_tab("/")
  tab.click("Accept all 2")
  tab.click("Start your own roster")
  expect tab.has_text(role(:dialog), "with 2 accepted rings")
  tab.click("Cancel")
  expect tab.count(css(".ring.accepted")) == 2
}

test "the question before an empty roster names the accepted ring, which stays after Cancel" {
  tab = open_board(two_traded())
  ask_to_replace(tab, :empty)
  expect question(tab) == [
    "Replace your roster?",
    "Its offers and arrows go too, with 1 accepted ring: Ann and Bo. Undo brings them back until you leave the page.",
  ]

  tab.click("Cancel")
  expect question(tab) == [] and saved_document(tab).board == two_traded()
}

test "an empty roster keeps the department's rest rule" {
  tab = open_tab("/")
  set_rest(tab, 14)
  tab.click("Start your own roster")
  expect tab.value("Hours of rest between shifts") == "14"
}

test "each way to replace one's own roster asks first, and only the example has its own rules" {
  set_time_limit(2m)
  replacement = each(Replacement.empty, Replacement.imported, Replacement.example)
  limits = Limits { week_hours: 60, in_a_row: 4 }
  board =
    limited(board_of([shift_on("Ann", 0), shift_on("Bo", 2)], [(1, 2)], rest_hours: 14), limits)
  tab = open_board(board)
  ask_to_replace(tab, replacement)
  expect saved_document(tab).board == board
    and not tab.has_text(css("dialog.confirm"), "cancellation")
  tab.click("Replace it")
  roster = saved_document(tab).board.roster
  expect not roster.doctors.has("Ann")
  expect roster.rest_hours == if replacement is :example { 11 } else { 14 }
  expect roster.limits == if replacement is :example { Limits {} } else { limits }
}

test "replacing even the example says that it clears the cancellations, and makes none" {
  set_time_limit(2m)
  replacement = each(Replacement.empty, Replacement.imported, Replacement.example)
  tab = open_tab("/")
  tab.click("Accept Chloe Tran, Ben Lindqvist and Amara Okafor")
  wait(1s)
  tab.click("Withdraw Chloe Tran, Ben Lindqvist and Amara Okafor")
  if each(false, true) {
    tab.click("Accept Dev Patel, Farid Haddad, Elena Rossi and Grace Kim")
  }

  ask_to_replace(tab, replacement)
  expect tab.has_text(css("dialog.confirm"), "It also clears 3 waiting cancellations.")
  tab.click("Replace it")
  expect saved_document(tab).cancelled == []
}
