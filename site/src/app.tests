// The page as a whole. A test of one view is beside that view, and a subject that spans several has
// a file of its own in this folder.
import test_tabs { css, open_tab, role }
import ./page_steps { add_doctors, add_shift, offer, open_save, set_limits }

with test_tabs

test "a chief resident goes from an empty roster to three messages" {
  set_time_limit(2m)
  tab = open_tab("/")
  tab.click("Start your own roster")
  add_doctors(tab, "Ann\nBo\nCy")
  add_shift(tab, "Ann", "Sat 6 Mar")
  add_shift(tab, "Bo", "Tue 9 Mar")
  add_shift(tab, "Cy", "Thu 11 Mar")

  tab.click("Swaps")
  expect tab.texts(css("aside h2")) == ["Nothing to trade yet"]
  offer(tab, "ann")
  offer(tab, "bo")
  tab.click("Would take Ann, Sat 6 Mar On call")
  offer(tab, "cy")
  tab.click("Would take Bo, Tue 9 Mar On call")
  tab.click("Done")
  expect tab.texts(css("aside h2")) == ["No ring works yet"]
  tab.click("Ann agrees")
  tab.click("Accept Ann, Cy and Bo")

  tab.reload()
  tab.click("See the messages")
  expect tab.texts(css("article h3")) == ["Ann", "Bo", "Cy"]
  expect tab.has_text(
    css("article:first-child"),
    "You now work: On call, Thu 11 Mar 08:00 to 20:00, in place of Cy.",
  )
}

test "a save that can't be read is reported" {
  tab = open_save("\{ not a roster")
  expect tab.has_text(role(:alert), "couldn't be read")
}

test "the help explains the page" {
  tab = open_tab("/")
  tab.click("More")
  tab.click("How it works")
  expect tab.has_text(role(:dialog), "Times are in UTC")
}

test "every screen fits a phone" {
  tab = open_tab("/")
  tab.resize(360, 740)
  tab.click("Accept all 2")
  if each(false, true) {
    fields = [
      "Hours in seven days",
      "Hours of a long shift",
      "Hours of rest after it",
      "Shifts in a row",
    ]
    set_limits(tab, fields.map(label => (label, "168")))
  }

  for screen in ["Swaps", "Roster", "Messages"] {
    tab.click(role(:tab, screen))
    expect not tab.overflows_horizontally(css("html, .screen"))
  }
}

test "nothing panics under random use" {
  set_time_limit(3m)
  tab = open_tab("/")
  tab.run_random_steps(80)
}
