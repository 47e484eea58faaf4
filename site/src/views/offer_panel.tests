import test_tabs { css, open_tab, role }
import ../page_steps { open_board }
import ../rules/board { Change }
import ../rules/fixtures { in_march, two_traded }

with test_tabs

test "a shift is offered by typing, and its arrows are drawn by ticking" {
  tab = open_tab("/")
  tab.type("Offer a shift", "grace thu")
  expect tab.texts(role(:option)) == ["Grace Kim Thu 11 Mar Night 20:00–08:00"]
  tab.press("enter")
  expect tab.count(css(".offer")) == 11 and tab.texts(css("aside h2")) == ["Grace Kim"]

  // Her own Monday isn't a choice.
  expect tab.count(css("aside input")) == 9
  tab.click("Would take Farid Haddad, Wed 10 Mar Night")
  tab.click("Farid Haddad, Wed 10 Mar Night")
  tab.click("Would take Grace Kim, Thu 11 Mar Night")
  tab.click("Done")
  expect tab.texts(css("aside h2")) == ["9 of 11 offers can be traded"]
  expect tab.is_visible("Direct swap: Farid Haddad and Grace Kim")
}

test "a shift that's already on offer isn't in the picker" {
  tab = open_tab("/")
  tab.type("Offer a shift", "amara sat")
  expect tab.is_visible("No shift that isn't on offer matches.")
}

test "a choice that would break the rest rule says why" {
  tab = open_tab("/")
  expect tab.count(css(".arrow.blocked")) == 1
  tab.click("Amara Okafor, Sat 13 Mar Day")
  expect tab.texts(css("aside .problem")) == [
    "That would mean no rest between Mon 15 Mar Day and Mon 15 Mar Night.",
    "That would mean no rest between Mon 15 Mar Night and Tue 16 Mar Day.",
  ]
}

test "a box stays ticked if its accepted ring is kept" {
  tab = open_tab("/")
  tab.click("Accept all 2")
  tab.click("Amara Okafor, Sat 13 Mar Day")
  tab.click("Would take Chloe Tran, Wed 10 Mar Day")
  tab.click("Keep things as they are")
  expect tab.is_checked("Would take Chloe Tran, Wed 10 Mar Day")
}

test "an offer that comes too late for an accepted swap is told so, and can leave the canvas" {
  set_time_limit(2m)
  changes = [Change.add_doctor("Cy"), :add_shift(in_march("Cy", 18)), :offer(ShiftId(3))]
  tab = open_board(two_traded().revised(changes))
  expect tab.texts(css("aside hgroup")) == ["2 of 3 offers are traded No further ring was found."]
  tab.click("Cy, Thu 18 Mar Day")
  expect tab.count(css("aside label")) == 2
  expect tab.count(css("aside label"), showing: "It's already in an accepted ring.") == 2
  tab.click("Take off the canvas")
  expect tab.texts(css("aside h2")) == ["2 of 2 offers are traded"]
  tab.click("Roster")
  expect tab.is_visible("Cy, Thu 18 Mar Day")
}
