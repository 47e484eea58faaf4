// What all of the forms have in common, and how they differ in when a refusal goes away.
import test_tabs { BrowserTab, css, role }
import ./page_steps {
  clock_at, open_board, open_clearing, open_roster, question, rename_doctor, save_elsewhere,
  saved_document, set_limits, upload_sheet,
}
import ./rules/fixtures { two_offers, two_traded }

with test_tabs
with Clock = clock_at(1, 9, 0)

fn click_beside_dialog(tab: BrowserTab) {
  tab.point_at(css("dialog"), -40.0, 40.0)
  tab.pointer_down()
  tab.pointer_up()
}

test "a stray click beside a form loses nothing that was typed, and Escape still closes it" {
  set_time_limit(2m)
  tab = open_roster()
  for (button, field) in [
    ("Add doctors", "Names, one on each line"),
    ("Import", "Rows"),
    ("Ben Lindqvist, Tue 9 Mar Day", "Shift name"),
  ] {
    tab.click(button)
    tab.type(field, "Ines")
    click_beside_dialog(tab)
    expect tab.value(field) == "Ines"
    tab.press("escape")
    expect tab.count(css("dialog")) == 0
  }
}

test "the limits' refusal stays while it's mended, and goes once Save gets as far as a question" {
  set_time_limit(2m)
  tab = open_board(two_traded())
  refusal = "Enter a whole number from 1 to 168 for the hours in seven days, or leave it empty."
  set_limits(tab, [("Hours in seven days", "0")])
  expect tab.texts(role(:alert)) == [refusal]
  tab.type("Hours in seven days", "11")
  expect tab.texts(role(:alert)) == [refusal]
  tab.click("Save")
  expect question(tab)[0] == "Withdraw 1 accepted ring?"
  expect question(tab)[1].starts_with(
    "After this change, these trades would no longer be agreed or keep the rest rule and the limits: Ann and Bo."
  )

  tab.click("Keep things as they are")
  expect tab.value("Hours in seven days") == "11" and tab.texts(role(:alert)) == []
}

test "a name's refusal stays while it's mended, until the form is saved" {
  set_time_limit(2m)
  tab = open_board(two_offers())
  tab.click("Roster")
  rename_doctor(tab, "Ann", "B O")
  expect tab.texts(role(:alert)) == ["Bo is already on the roster."]
  tab.type("Name", "A NN")
  expect tab.texts(role(:alert)) == ["Bo is already on the roster."]
  tab.click("Save")
  expect tab.texts(css("tbody th")) == ["A NN", "Bo"] and tab.count(css("dialog")) == 0
}

test "a shift's refusal stays while it's mended, and even after a no to its question" {
  set_time_limit(2m)
  tab = open_board(two_traded())
  tab.click("Roster")
  tab.click("Add a shift for Ann on Tue 16 Mar")
  save_elsewhere(tab, saved_document(tab).revised([:rename_doctor("Ann", "Anna")]))
  tab.click("Save")
  tab.type("Doctor", "Anna")
  expect tab.texts(role(:alert)) == ["That doctor is no longer on the roster."]
  tab.click("Save")
  tab.click("Keep things as they are")
  expect tab.texts(role(:alert)) == ["That doctor is no longer on the roster."]
}

test "a file that isn't UTF-8 is refused, until something is pasted" {
  set_time_limit(2m)
  tab = open_board(two_offers())
  rows = "date,start,end,doctor\n2027-03-20,8,20,Zo"
  upload_sheet(tab, concat([rows, [u8(235)]]))
  expect tab.texts(role(:alert))
    == ["That file isn't UTF-8 text. Copy its cells and paste them here."]
  expect tab.is_disabled("Import shifts")
  tab.type("Rows", "{rows}ë")
  expect tab.texts(role(:alert)) == []
  expect tab.is_visible("Found 1 shift, from Sat 20 Mar 2027 to Sat 20 Mar 2027.")
}

test "a day's refusal is only a warning, and goes as soon as the day is changed" {
  set_time_limit(2m)
  tab = open_board(two_offers())
  open_clearing(tab)
  tab.click("Continue")
  expect tab.count(css("dialog .alert.warning")) == 1 and tab.count(css(".alert.danger")) == 0
  tab.type("Shifts that had ended by 00:00 on", "2027-02-10")
  expect tab.texts(role(:alert)) == []
}
