// What all of the forms have in common.
import test_tabs { BrowserTab, css }
import ./page_steps { open_roster }

with test_tabs

fn click_beside_dialog(tab: BrowserTab) {
  tab.point_at(css("dialog"), -40.0, 40.0)
  tab.pointer_down()
  tab.pointer_up()
}

test "a stray click beside a form loses nothing that was typed, and Escape still closes it" {
  set_time_limit(2m)
  tab = open_roster()
  for (button, field) in [
    ("Add doctors", "Names, one on each line"),
    ("Import", "Rows"),
    ("Ben Lindqvist, Tue 9 Mar Day", "Shift name"),
  ] {
    tab.click(button)
    tab.type(field, "Ines")
    click_beside_dialog(tab)
    expect tab.value(field) == "Ines"
    tab.press("escape")
    expect tab.count(css("dialog")) == 0
  }
}
