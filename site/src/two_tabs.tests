// What happens when two tabs work on the one saved document.
import test_tabs { open_tab, role }
import ./document { Document }
import ./page_steps { open_board, save_elsewhere, saved_document, set_rest, write_in }
import ./rules/board { Board, Change }
import ./rules/fixtures { board_of, long_ago, ring_of, shift_on }
import ./rules/roster { ShiftId }

with test_tabs

test "a shift's form that was left open doesn't undo half of a trade" {
  set_time_limit(2m)
  (tab, other) = (open_tab("/"), open_tab("/"))
  tab.click("Accept all 2")
  tab.click("Roster")
  tab.click("Ben Lindqvist, Sat 13 Mar Day, received")
  write_in(other)
  tab.click("Save")
  expect other.is_visible("Ben Lindqvist, Sat 13 Mar Day")
}

// Ann and Bo have an accepted swap, and Cy's shift is on offer.
fn ours() -> Board {
  var board = board_of(
    [shift_on("Ann", 0), shift_on("Bo", 2), shift_on("Cy", 1), shift_on("Ann", 3)],
    [(1, 2), (2, 1), (3, 1)],
  )

  board.accept([ring_of([1, 2])], long_ago)
  board
}

fn revised(document: Document, change: Change) -> Document {
  var board = copy document.board
  board.revise(change)
  document.with_board(board)
}

test "a form never saves over what another tab has done to its shift" {
  set_time_limit(3m)
  tab = open_board(ours())
  tab.click("Roster")
  tab.click("Cy, Fri 2 Jan Ward, offered")
  (before, id) = (saved_document(tab), ShiftId(3))
  for theirs in [
    revised(before, :replace_shift(id, shift_on("Ann", 9))),
    revised(before, :replace_shift(id, shift_on("Cy", 1, to: 21))),
    revised(before, :take_back(id)),
    revised(before, :remove_shift(id)),
    before.with_board(board_of(List.filled_by(3, at => shift_on("Cy", 7 * at)), [(3, 1)])),
  ] {
    save_elsewhere(tab, theirs)
    for button in ["Save", "Delete"] {
      tab.click(button)
      expect saved_document(tab) == theirs
      expect tab.has_text(role(:alert), "Another tab changed this shift")
    }
  }
}

test "a form still saves if another tab has changed something else" {
  tab = open_board(ours())
  tab.click("Roster")
  tab.click("Cy, Fri 2 Jan Ward, offered")
  theirs = revised(saved_document(tab), :add_doctor("Di"))
  save_elsewhere(tab, theirs)
  tab.type("Ends", "21:00")
  tab.click("Save")
  expect saved_document(tab)
    == revised(theirs, :replace_shift(ShiftId(3), shift_on("Cy", 1, to: 21)))
}

test "a yes never saves over anything that another tab did while it was being asked for" {
  set_time_limit(2m)
  tab = open_board(ours())
  set_rest(tab, 100)
  before = saved_document(tab)
  theirs = each(revised(before, :add_doctor("Di")), before.arranged([]))
  save_elsewhere(tab, theirs)
  tab.click("Change and withdraw")
  expect theirs != before and saved_document(tab) == theirs
}
