import test_tabs { css, open_tab, role }
import ../page_steps {
  export_sheet, import_sheet, open_board, open_roster, paste_sheet, replace_box, saved_document,
  upload_sheet, write_in,
}
import ../rules/fixtures { accepted_at_60, long_ago, three_offers }
import ../rules/proposal { propose }
import ../rules/schedule { settled }
import ../rules/small_world { small_board }
import ../sheets/exporting { write_sheet }

with test_tabs

test "a pasted roster replaces the example, once its mistake is mended" {
  tab = open_roster()
  paste_sheet(tab, "date,start,end,doctor\n13/4/2027,8:00,8:00,Ann")
  expect tab.texts(role(:alert)) == ["Row 2: “13/4/2027” isn't a date such as 2027-03-13."]
  expect tab.is_disabled("Import shifts")
  tab.type("Order of dates", "3/4/2027 is 3 April")
  expect tab.is_visible("Found 1 shift, from Tue 13 Apr 2027 to Tue 13 Apr 2027.")
  tab.click("Import shifts")
  expect tab.count(css(".chart .mark")) == 1 and tab.is_visible("Ann, Tue 13 Apr On call")
}

const first_rows: List<Text> = [
  "Date,Start,End,Shift,Doctor,Notes",
  "2027-03-13,08:00,20:00,Day,Ann,bleep 4411",
]

test "a sheet in which ditto marks would swallow a row is refused, and changes nothing" {
  set_time_limit(2m)
  (column, second, third) = each(
    (6, `2027-03-16,08:00,20:00,Ward,Bo,"`, `2027-03-16,08:00,20:00,Clinic,Ann,"`),
    (4, `2027-03-16,08:00,20:00,",Bo,`, `2027-03-16,08:00,20:00,",Ann,`),
  )

  separator = each(",", "\t")
  tab = open_board(three_offers())
  paste_sheet(tab, (first_rows + [second, third]).join("\n").replace(",", separator))
  expect tab.texts(role(:alert)) == [
    "Row 3: the quote mark (\") in column {column} runs several rows into one cell. If it's a ditto mark, write out what it stands for.",
  ]

  expect tab.is_disabled("Import shifts")
  tab.click("Cancel")
  expect saved_document(tab).board == three_offers()
}

test "a quoted note of two lines is still read" {
  tab = open_board(three_offers())
  rows = first_rows + [
    "2027-03-16,08:00,20:00,Ward,Bo,\"bleep 4411,\nask at the desk\"",
    "2027-03-16,08:00,20:00,Clinic,Ann,",
  ]

  paste_sheet(tab, rows.join("\n"))
  expect tab.is_visible("Found 3 shifts, from Sat 13 Mar 2027 to Tue 16 Mar 2027.")
}

test "an import that replaces the roster asks before it drops accepted rings" {
  set_time_limit(2m)
  tab = open_tab("/")
  tab.click("Accept Chloe Tran, Ben Lindqvist and Amara Okafor")
  import_sheet(tab, "date,start,end,doctor\n2027-04-13,8,20,Ann")
  expect tab.count(
    role(:dialog),
    showing: "1 accepted ring: Chloe Tran, Ben Lindqvist and Amara Okafor",
  ) == 1
  tab.press("escape")
  expect tab.count(css(".chart .received")) == 3
  tab.click("Import shifts")
  tab.click("Replace it")
  expect tab.count(css(".chart .mark")) == 1 and tab.count(role(:dialog)) == 0
}

test "an import that would put a traded shift in a breach asks first" {
  tab = open_board(accepted_at_60())
  import_sheet(tab, "date,start,end,doctor\n2027-03-20,8,20,Ann")
  tab.click("Keep things as they are")
  expect saved_document(tab).board == accepted_at_60()
}

test "an exported file can be imported again without doubling anything" {
  tab = open_roster()
  upload_sheet(tab, export_sheet(tab))
  expect tab.is_visible("Found 28 shifts, from Mon 8 Mar 2027 to Sun 21 Mar 2027.")
  tab.click(replace_box)
  tab.click("Import shifts")
  expect tab.count(css(".chart .mark")) == 28 and tab.is_disabled("Undo")
}

test "an export that has accepted trades in it can be imported again too" {
  tab = open_tab("/")
  tab.click("Accept all 2")
  exported = export_sheet(tab)
  expect exported.contains("2027-03-13,08:00,20:00,Day,Ben Lindqvist,2027-03-13")
  upload_sheet(tab, exported)
  tab.click(replace_box)
  tab.click("Import shifts")
  expect tab.count(role(:dialog)) == 0
  expect tab.count(css(".chart .mark")) == 28 + 7 and tab.count(css(".chart .received")) == 7
}

test "importing a sheet from before a trade warns that the shifts would have two doctors" {
  set_time_limit(2m)
  tab = open_tab("/")
  tab.click("Accept Chloe Tran, Ben Lindqvist and Amara Okafor")
  write_in(tab)
  paste_sheet(tab, "date,start,end,shift,doctor\n2027-03-13,8,20,Day,Amara Okafor")
  expect tab.count(css("dialog .warning")) == 0
  tab.click(replace_box)
  expect tab.texts(css("dialog .warning li"))
    == ["Amara Okafor would work Sat 13 Mar Day as well as Ben Lindqvist."]
}

test "whatever has happened since an export, each shift that it would double is warned of" {
  set_time_limit(3m)
  var board = small_board(1)
  before = write_sheet(board)
  board.accept(propose(board, long_ago).rings, long_ago)
  sheet = each(before, write_sheet(board))
  match each("settle", "withdraw", "rename") {
    "settle" => board = settled(board)
    "withdraw" => board.withdraw(copy board.accepted[0])
    else => board.revise(:rename_doctor("Doctor 0", "Ann"))
  }

  tab = open_board(board)
  upload_sheet(tab, sheet)
  warned = tab.count(css("dialog .warning li"))
  tab.click("Import shifts")
  if tab.is_visible("Change and withdraw") { tab.click("Change and withdraw") }
  expect saved_document(tab).board.roster.shifts.size == board.roster.shifts.size + warned
}
