import test_tabs { css, role }
import ../page_steps { add_doctors, open_roster }

with test_tabs

test "doctors are added a line at a time, and a repeated name adds none" {
  tab = open_roster()
  add_doctors(tab, "Ines Costa\n\nchloe tran")
  expect tab.texts(role(:alert)) == ["Chloe Tran is already on the roster."]
  expect tab.count(css("tbody tr")) == 8
  tab.type("Names, one on each line", "Ines Costa\n\n Jo Park ")
  tab.click("Save")
  expect tab.texts(css("tbody th"))[7..] == ["Hugo Moreau", "Ines Costa", "Jo Park"]
}

test "a doctor can be renamed, but not removed while they have shifts" {
  tab = open_roster()
  tab.click("Edit Dev Patel")
  tab.click("Remove")
  expect tab.texts(role(:alert))
    == ["That would leave 3 shifts uncovered. Reassign or delete them first."]
  tab.type("Name", "Devi Patel")
  tab.click("Save")
  expect tab.is_visible("Devi Patel, Sat 13 Mar Night, offered")
}
