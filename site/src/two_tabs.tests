// What happens when two tabs work on the one saved document.
import test_tabs { css, open_tab, role }
import ./document { Document }
import ./page_steps {
  add_doctors, cancelled_for, clock_at, limits_shown, open_board, open_clearing, open_roster,
  paste_sheet, rename_doctor, save_elsewhere, saved_document, set_limits, set_rest, write_in,
}
import ./rules/board { Board, Change }
import ./rules/fixtures {
  board_of, in_march, long_ago, ring_of, shift_on, three_offers, three_traded, with_february,
}
import ./rules/roster { ShiftId }

with test_tabs

test "a shift's form that was left open doesn't undo half of a trade" {
  set_time_limit(2m)
  (tab, other) = (open_tab("/"), open_tab("/"))
  tab.click("Accept all 2")
  tab.click("Roster")
  tab.click("Ben Lindqvist, Sat 13 Mar Day, received")
  write_in(other)
  tab.click("Save")
  expect other.is_visible("Ben Lindqvist, Sat 13 Mar Day")
}

// Ann and Bo have an accepted swap, and Cy's shift is on offer.
fn ours() -> Board {
  var board = board_of(
    [shift_on("Ann", 0), shift_on("Bo", 2), shift_on("Cy", 1), shift_on("Ann", 3)],
    [(1, 2), (2, 1), (3, 1)],
  )

  board.accept([ring_of([1, 2])], long_ago)
  board
}

fn revised(document: Document, change: Change) -> Document {
  var board = copy document.board
  board.revise(change)
  document.with_board(board)
}

test "a form never saves over what another tab has done to its shift" {
  set_time_limit(3m)
  tab = open_board(ours())
  tab.click("Roster")
  tab.click("Cy, Fri 2 Jan Ward, offered")
  (before, id) = (saved_document(tab), ShiftId(3))
  for theirs in [
    revised(before, :replace_shift(id, shift_on("Ann", 9))),
    revised(before, :replace_shift(id, shift_on("Cy", 1, to: 21))),
    revised(before, :take_back(id)),
    revised(before, :remove_shift(id)),
    before.with_board(board_of(List.filled_by(3, at => shift_on("Cy", 7 * at)), [(3, 1)])),
  ] {
    save_elsewhere(tab, theirs)
    for button in ["Save", "Delete"] {
      tab.click(button)
      expect saved_document(tab) == theirs
      expect tab.has_text(role(:alert), "Another tab changed this shift")
    }
  }
}

test "a form still saves if another tab has changed something else" {
  tab = open_board(ours())
  tab.click("Roster")
  tab.click("Cy, Fri 2 Jan Ward, offered")
  theirs = revised(saved_document(tab), :add_doctor("Di"))
  save_elsewhere(tab, theirs)
  tab.type("Ends", "21:00")
  tab.click("Save")
  expect saved_document(tab)
    == revised(theirs, :replace_shift(ShiftId(3), shift_on("Cy", 1, to: 21)))
}

test "a shift isn't added for a doctor whom another tab has renamed" {
  set_time_limit(2m)
  tab = open_board(board_of([in_march("Ann", 13), in_march("Bo", 16)], []))
  other = open_roster()
  tab.click("Roster")
  tab.click("Add a shift for Bo on Thu 18 Mar")
  rename_doctor(other, "Bo", "Bob")
  tab.click("Save")
  expect tab.texts(role(:alert)) == ["That doctor is no longer on the roster."]
  expect saved_document(tab).board.roster.shifts.size == 2
}

test "a form doesn't save over the limits that another tab has set" {
  (tab, other) = (open_tab("/"), open_tab("/"))
  tab.click("Limits")
  tab.type("Shifts in a row", "4")
  set_limits(other, [("Hours in seven days", "60")])
  tab.click("Save")
  expect tab.has_text(role(:alert), "Another tab changed the limits")
  expect limits_shown(tab) == ["60 h in seven days"]
}

test "an import doesn't wipe out a roster that another tab has begun, unasked" {
  (tab, other) = (open_tab("/"), open_tab("/"))
  paste_sheet(tab, "date,start,end,doctor\n2027-04-13,8,20,Cy")
  other.click("Start your own roster")
  add_doctors(other, "Ann\nBo")
  tab.click("Import shifts")
  expect other.texts(css("tbody th")) == ["Ann", "Bo"]
}

test "a change isn't made if another tab changes the board while it's being confirmed" {
  (tab, other) = (open_tab("/"), open_tab("/"))
  tab.click("Accept all 2")
  set_rest(tab, 25)
  other.click("Farid Haddad agrees")
  tab.click("Change and withdraw")
  expect tab.has_text(css(".toast"), "Another tab changed the board meanwhile")
  expect other.count(css(".arrow")) == 14 and other.count(css(".ring.accepted")) == 2
}

test "a yes never saves over anything that another tab did while it was being asked for" {
  set_time_limit(2m)
  tab = open_board(ours())
  set_rest(tab, 100)
  before = saved_document(tab)
  theirs = each(revised(before, :add_doctor("Di")), before.arranged([]))
  save_elsewhere(tab, theirs)
  tab.click("Change and withdraw")
  expect theirs != before and saved_document(tab) == theirs
}

test "a yes doesn't cover a ring that another tab accepts while it's being asked for" {
  set_time_limit(2m)
  (tab, other) = (open_tab("/"), open_tab("/"))
  tab.click("Accept Chloe Tran, Ben Lindqvist and Amara Okafor")
  tab.click("Messages")
  tab.click("Write into the roster")
  other.click("Accept Dev Patel, Farid Haddad, Elena Rossi and Grace Kim")
  tab.click("Write them in")
  expect tab.has_text(css(".toast"), "Another tab changed the board meanwhile")
  expect other.count(css(".ring.accepted")) == 2

  tab.click("Start your own roster")
  other.click("Farid Haddad agrees")
  other.click("Accept Farid Haddad, Amara Okafor and Hugo Moreau")
  tab.click("Replace it")
  expect other.count(css(".ring.accepted")) == 3
}

test "nothing is cleared if another tab changes the board while the question is open"
    with Clock = clock_at(1, 9, 0) {
  set_time_limit(2m)
  (tab, other) = (open_board(with_february(three_offers())), open_tab("/"))
  open_clearing(tab)
  tab.click("Continue")
  other.click("Accept Ann, Bo and Cy")
  tab.click("Clear")
  expect tab.has_text(css(".toast"), "Another tab changed the board meanwhile")
  board = saved_document(tab).board
  expect board.roster.shifts.size == 7 and board.accepted.size == 1
}

test "Undo never erases what another tab did" {
  (tab, other) = (open_roster(), open_roster())
  tab.click("Ben Lindqvist, Tue 9 Mar Day")
  tab.click("Delete")
  other.click("Chloe Tran, Thu 18 Mar Day")
  other.click("Delete")
  expect tab.count(css(".chart .mark")) == 26 and tab.is_disabled("Undo")
}

test "two tabs share the cancellations, and neither's dismissal undoes the other's" {
  tab = open_board(three_traded())
  tab.click("Withdraw Ann, Bo and Cy")
  other = open_tab("/")
  tab.click("Messages")
  other.click("See the cancellations")
  tab.click("Dismiss the cancellation for Ann")
  other.click("Dismiss the cancellation for Cy")
  expect cancelled_for(tab) == ["Bo"] and cancelled_for(other) == ["Bo"]
}
