// What happens when two tabs work on the one saved document.
import test_tabs { open_tab }

with test_tabs

test "a shift's form that was left open doesn't undo half of a trade" {
  set_time_limit(2m)
  (tab, other) = (open_tab("/"), open_tab("/"))
  tab.click("Accept all 2")
  tab.click("Roster")
  tab.click("Ben Lindqvist, Sat 13 Mar Day, received")
  other.click("Messages")
  other.click("Write into the roster")
  other.click("Write them in")
  tab.click("Save")
  expect other.is_visible("Ben Lindqvist, Sat 13 Mar Day")
}
