import test_tabs { css, open_tab, role }
import ../page_steps { open_roster, set_rest }

with test_tabs

test "a shift is added, survives a reload, and is flagged if it breaks the rest rule" {
  tab = open_roster()
  expect tab.count(css(".short-rests")) == 0
  tab.click("Add a shift for Ben Lindqvist on Wed 10 Mar")
  tab.type("Shift name", "Early")
  tab.type("Starts", "06:30")
  tab.type("Ends", "14:00")
  expect tab.is_visible("Wed 10 Mar 06:30 to 14:00, 7 h 30 min.")
  tab.click("Save")
  tab.reload()
  tab.click("Roster")
  tab.click("The roster as entered breaks the 11 h rest rule in 1 place")
  expect tab.texts(css(".short-rests li"))
    == ["Ben Lindqvist has only 10 h 30 min of rest between Tue 9 Mar Day and Wed 10 Mar Early."]
  set_rest(tab, 10)
  expect tab.count(css(".short-rests")) == 0
}

test "a shift that ends before it starts, or has no date, can't be saved" {
  tab = open_roster()
  tab.click("Ben Lindqvist, Tue 9 Mar Day")
  tab.type("End date, if over 24 h", "2027-03-08")
  expect tab.is_disabled("Save")
  tab.type("End date, if over 24 h", "2027-03-11")
  expect tab.is_visible("Tue 9 Mar 08:00 to Thu 11 Mar 20:00, 60 h.") and tab.is_enabled("Save")
  tab.type("Date", "")
  expect tab.is_disabled("Save")
  tab.click("Cancel")
  expect tab.is_disabled("Undo")
}

test "moving a traded shift warns that its arrows and its ring will go" {
  tab = open_tab("/")
  tab.click("Accept all 2")
  tab.click("Roster")
  tab.click("Ben Lindqvist, Sat 13 Mar Day, received")
  expect tab.has_text(role(:dialog), "An accepted ring hands it to Ben Lindqvist.")
  tab.type("Ends", "21:00")
  expect tab.has_text(role(:dialog), "Its arrows will be erased")
  tab.click("Save")
  tab.click("Keep things as they are")
  expect tab.value("Ends") == "21:00"
  tab.click("Save")
  tab.click("Change and withdraw")
  expect tab.is_visible("Amara Okafor, Sat 13 Mar Day, offered")
    and tab.count(css(".chart .received")) == 4
}

test "a shift is offered from the roster" {
  tab = open_roster()
  tab.click("Ben Lindqvist, Tue 9 Mar Day")
  tab.click("Offer this shift on the canvas")
  tab.click("Save")
  tab.click("Swaps")
  expect tab.count(css(".offer")) == 11 and tab.is_visible("Ben Lindqvist, Tue 9 Mar Day")
}
