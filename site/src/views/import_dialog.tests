import test_tabs { role }
import ../page_steps { open_board, paste_sheet, saved_document }
import ../rules/fixtures { three_offers }

with test_tabs

const first_rows: List<Text> = [
  "Date,Start,End,Shift,Doctor,Notes",
  "2027-03-13,08:00,20:00,Day,Ann,bleep 4411",
]

test "a sheet in which ditto marks would swallow a row is refused, and changes nothing" {
  set_time_limit(2m)
  (column, second, third) = each(
    (6, `2027-03-16,08:00,20:00,Ward,Bo,"`, `2027-03-16,08:00,20:00,Clinic,Ann,"`),
    (4, `2027-03-16,08:00,20:00,",Bo,`, `2027-03-16,08:00,20:00,",Ann,`),
  )

  separator = each(",", "\t")
  tab = open_board(three_offers())
  paste_sheet(tab, (first_rows + [second, third]).join("\n").replace(",", separator))
  expect tab.texts(role(:alert)) == [
    "Row 3: the quote mark (\") in column {column} runs several rows into one cell. If it's a ditto mark, write out what it stands for.",
  ]

  expect tab.is_disabled("Import shifts")
  tab.click("Cancel")
  expect saved_document(tab).board == three_offers()
}

test "a quoted note of two lines is still read" {
  tab = open_board(three_offers())
  rows = first_rows + [
    "2027-03-16,08:00,20:00,Ward,Bo,\"bleep 4411,\nask at the desk\"",
    "2027-03-16,08:00,20:00,Clinic,Ann,",
  ]

  paste_sheet(tab, rows.join("\n"))
  expect tab.is_visible("Found 3 shifts, from Sat 13 Mar 2027 to Tue 16 Mar 2027.")
}
