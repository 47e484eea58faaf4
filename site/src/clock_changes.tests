// What the page shows for the night when the clocks change.
import test_tabs
import ./page_steps { export_sheet, offer, open_in_zone, set_rest, upload_sheet }

with test_tabs

test "the night when the clocks go forward is an hour shorter" {
  tab = open_in_zone("America/New_York")
  tab.click("Roster")
  tab.click("Dev Patel, Sat 13 Mar Night, offered")
  expect tab.is_visible("Sat 13 Mar 20:00 to Sun 14 Mar 08:00, 11 h.")
}

// New York's clocks go forward early on 14 March, so Ann would have 11 hours of rest and not 12.
test "a clock change counts in the rest check and the message, but not in the export's times" {
  set_time_limit(2m)
  rows = [
    "Date,Start,End,Shift,Doctor,End date",
    "2027-03-10,08:00,20:00,Day,Ann,2027-03-10",
    "2027-03-13,08:00,20:00,Day,Ann,2027-03-13",
    "2027-03-14,08:00,20:00,Late,Bo,2027-03-14",
  ]

  tab = open_in_zone("America/New_York")
  upload_sheet(tab, rows.join("\n"))
  tab.click("Import shifts")
  tab.click("Swaps")
  offer(tab, "wed")
  offer(tab, "bo")
  tab.click("Would take Ann, Wed 10 Mar Day")
  tab.click("Done")
  tab.click("Ann agrees")
  tab.click("Accept Ann and Bo")

  set_rest(tab, 12)
  tab.click("Keep things as they are")
  tab.click("Messages")
  expect tab.is_visible("Your shortest rest next to it is 11 h, and the rule is at least 11 h.")
  expect export_sheet(tab).utf8_lossy().lines()[1..] == [
    "2027-03-10,08:00,20:00,Day,Bo,2027-03-10",
    "2027-03-13,08:00,20:00,Day,Ann,2027-03-13",
    "2027-03-14,08:00,20:00,Late,Ann,2027-03-14",
  ]
}
