// Setting the duty-hour limits, and how long they last.
import test_tabs { css, open_tab, role }
import ../page_steps { add_shift, limits_shown, open_board, saved_document, set_limits }
import ../rules/fixtures { accepted_at_60 }
import ../rules/limits { Limits, LongShift }

with test_tabs

test "limits are off until they're set, show on every screen, and can be turned off again" {
  set_time_limit(2m)
  tab = open_tab("/")
  expect limits_shown(tab) == []
  set_limits(tab, [
    ("Hours in seven days", "60"),
    ("Hours of a long shift", "24"),
    ("Hours of rest after it", "36"),
    ("Shifts in a row", "3"),
  ])

  tab.reload()
  expect saved_document(tab).board.roster.limits
    == Limits { week_hours: 60, long_shift: LongShift { hours: 24, rest_hours: 36 }, in_a_row: 3 }
  all: List<Text> = [
    "60 h in seven days",
    "36 h of rest after a shift of 24 h or more",
    "3 shifts in a row",
  ]
  for screen in ["Roster", "Swaps", "Messages"] {
    tab.click(role(:tab, screen))
    expect limits_shown(tab) == all
  }

  set_limits(tab, [("Hours in seven days", "")])
  expect limits_shown(tab) == all[1..]
  tab.click("Undo")
  expect limits_shown(tab) == all
  tab.click("Redo")
  expect limits_shown(tab) == all[1..]
}

test "a bad number, or half of the long shift's limit, is refused and changes nothing" {
  set_time_limit(2m)
  tab = open_board(accepted_at_60())
  for typed in ["0", "169", "59.5"] {
    set_limits(tab, [("Shifts in a row", "5"), ("Hours in seven days", typed)])
    expect tab.texts(role(:alert))
      == ["Enter a whole number from 1 to 168 for the hours in seven days, or leave it empty."]
    tab.click("Cancel")
  }

  for label in ["Hours of a long shift", "Hours of rest after it"] {
    set_limits(tab, [(label, "24")])
    expect tab.has_text(role(:alert), "Enter both")
    tab.click("Cancel")
  }

  expect saved_document(tab).board == accepted_at_60() and tab.is_disabled("Undo")
}

test "a stricter limit, or a shift that breaks one, asks before it withdraws a ring" {
  set_time_limit(2m)
  tab = open_board(accepted_at_60())
  before = saved_document(tab)
  set_limits(tab, [("Hours in seven days", "59")])
  expect tab.has_text(css("dialog.confirm"), "keep the rest rule and the limits: Ann, Bo and Cy.")
  tab.click("Keep things as they are")
  expect saved_document(tab) == before and limits_shown(tab) == ["60 h in seven days"]

  tab.click("Save")
  tab.click("Change and withdraw")
  expect limits_shown(tab) == ["59 h in seven days"]
    and tab.is_visible("3 cancellations are waiting.")
  tab.click("Undo")
  expect saved_document(tab) == before and limits_shown(tab) == ["60 h in seven days"]

  tab.click("Roster")
  add_shift(tab, "Ann", "Sat 20 Mar")
  expect tab.has_text(css("dialog.confirm"), "Withdraw 1 accepted ring?")
}
