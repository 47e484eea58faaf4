import test_tabs { BrowserTab, role }
import ../rules/fixtures { three_offers }
import ../saved_boards { open_board, saved_document }

with test_tabs

fn paste(tab: BrowserTab, rows: [Text]) {
  tab.click("Roster")
  tab.click("Import")
  tab.type("Rows", rows.join("\n"))
}

const first_rows: List<Text> = [
  "Date,Start,End,Shift,Doctor,Notes",
  "2027-03-13,08:00,20:00,Day,Ann,bleep 4411",
]

test "a sheet in which ditto marks would swallow a row is refused, and changes nothing" {
  set_time_limit(2m)
  (column, second, third) = each(
    (6, `2027-03-16,08:00,20:00,Ward,Bo,"`, `2027-03-16,08:00,20:00,Clinic,Ann,"`),
    (4, `2027-03-16,08:00,20:00,",Bo,`, `2027-03-16,08:00,20:00,",Ann,`),
  )

  separator = each(",", "\t")
  tab = open_board(three_offers())
  paste(tab, (first_rows + [second, third]).map(row => row.replace(",", separator)))
  expect tab.texts(role(:alert)) == [
    "Row 3: the quote mark (\") in column {column} runs several rows into one cell. If it's a ditto mark, write out what it stands for.",
  ]

  expect tab.is_disabled("Import shifts")
  tab.click("Cancel")
  expect saved_document(tab).board == three_offers()
}

test "a quoted note of two lines is still read" {
  tab = open_board(three_offers())
  paste(
    tab,
    first_rows + [
      "2027-03-16,08:00,20:00,Ward,Bo,\"bleep 4411,\nask at the desk\"",
      "2027-03-16,08:00,20:00,Clinic,Ann,",
    ],
  )

  expect tab.is_visible("Found 3 shifts, from Sat 13 Mar 2027 to Tue 16 Mar 2027.")
}
