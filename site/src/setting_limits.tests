// Setting the duty-hour limits, and how long they last.
import test_tabs { BrowserTab, css, open_tab, role }
import ./page_steps { add_shift, import_sheet, open_board, saved_document, set_limits }
import ./rules/board { Board }
import ./rules/fixtures { days_in_march, long_ago, ring_of, three_offers_and }
import ./rules/limits { Limits, LongShift }

with test_tabs

fn shown(tab: BrowserTab) -> List<Text> { tab.texts(css(".limits li")) }

fn accepted_at_60() -> Board {
  var board = three_offers_and(days_in_march("Ann", [17, 19, 21, 22]), Limits { week_hours: 60 })
  board.accept([ring_of([1, 2, 3])], long_ago)
  board
}

test "limits are off until they're set, show on every screen, and can be turned off again" {
  set_time_limit(2m)
  tab = open_tab("/")
  expect shown(tab) == []
  set_limits(tab, [
    ("Hours in seven days", "60"),
    ("Hours of a long shift", "24"),
    ("Hours of rest after it", "36"),
    ("Shifts in a row", "3"),
  ])

  tab.reload()
  expect saved_document(tab).board.roster.limits
    == Limits { week_hours: 60, long_shift: LongShift { hours: 24, rest_hours: 36 }, in_a_row: 3 }
  all: List<Text> = [
    "60 h in seven days",
    "36 h of rest after a shift of 24 h or more",
    "3 shifts in a row",
  ]
  for screen in ["Roster", "Swaps", "Messages"] {
    tab.click(role(:tab, screen))
    expect shown(tab) == all
  }

  set_limits(tab, [("Hours in seven days", "")])
  expect shown(tab) == all[1..]
  tab.click("Undo")
  expect shown(tab) == all
  tab.click("Redo")
  expect shown(tab) == all[1..]
}

test "a bad number, or half of the long shift's limit, is refused and changes nothing" {
  set_time_limit(2m)
  tab = open_board(accepted_at_60())
  for typed in ["0", "169", "59.5"] {
    set_limits(tab, [("Shifts in a row", "5"), ("Hours in seven days", typed)])
    expect tab.texts(role(:alert))
      == ["Enter a whole number from 1 to 168 for the hours in seven days, or leave it empty."]
    tab.click("Cancel")
  }

  for label in ["Hours of a long shift", "Hours of rest after it"] {
    set_limits(tab, [(label, "24")])
    expect tab.has_text(role(:alert), "Enter both")
    tab.click("Cancel")
  }

  expect saved_document(tab).board == accepted_at_60() and tab.is_disabled("Undo")
}

test "a stricter limit, or a shift that breaks one, asks before it withdraws a ring" {
  set_time_limit(2m)
  tab = open_board(accepted_at_60())
  before = saved_document(tab)
  set_limits(tab, [("Hours in seven days", "59")])
  expect tab.has_text(css("dialog.confirm"), "keep the rest rule and the limits: Ann, Bo and Cy.")
  tab.click("Keep things as they are")
  expect saved_document(tab) == before and shown(tab) == ["60 h in seven days"]

  tab.click("Save")
  tab.click("Change and withdraw")
  expect shown(tab) == ["59 h in seven days"] and tab.is_visible("3 cancellations are waiting.")
  tab.click("Undo")
  expect saved_document(tab) == before and shown(tab) == ["60 h in seven days"]

  tab.click("Roster")
  add_shift(tab, "Ann", "Sat 20 Mar")
  expect tab.has_text(css("dialog.confirm"), "Withdraw 1 accepted ring?")
}

test "an import that would put a traded shift in a breach asks first" {
  tab = open_board(accepted_at_60())
  import_sheet(tab, "date,start,end,doctor\n2027-03-20,8,20,Ann")
  tab.click("Keep things as they are")
  expect saved_document(tab).board == accepted_at_60()
}

test "a form doesn't save over the limits that another tab has set" {
  (tab, other) = (open_tab("/"), open_tab("/"))
  tab.click("Limits")
  tab.type("Shifts in a row", "4")
  set_limits(other, [("Hours in seven days", "60")])
  tab.click("Save")
  expect tab.has_text(role(:alert), "Another tab changed the limits")
  expect shown(tab) == ["60 h in seven days"]
}
