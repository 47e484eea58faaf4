// What the page does with two spellings of one name.
import test_tabs { BrowserTab, css, role }
import ./page_steps { add_doctors, import_sheet, offer, open_board, open_save, saved_document }
import ./rules/fixtures { board_of, ring_of }

with test_tabs

fn import_rows(tab: BrowserTab, rows: [Text]) {
  import_sheet(tab, "Date,Start,End,Shift,Doctor\n{rows.join("\n")}")
}

// The first would swap her Day for Bo's Ward, at whose hours the second has a Clinic.
fn open_with_swap(first: Str, second: Str) -> BrowserTab {
  tab = open_board(board_of([], []))
  import_rows(tab, [
    "2027-03-13,08:00,20:00,Day,{first}",
    "2027-03-16,08:00,20:00,Clinic,{second}",
    "2027-03-16,08:00,20:00,Ward,Bo",
  ])

  tab.click("Swaps")
  offer(tab, "day")
  offer(tab, "ward")
  tab.click("Would take {first}, Sat 13 Mar Day")
  tab.click("{first}, Sat 13 Mar Day")
  tab.click("Would take Bo, Tue 16 Mar Ward")
  tab.click("Done")
  expect tab.count(css(".arrow")) == 2
  tab
}

test "two spellings are one doctor, who can't swap into the hours of her own Clinic" {
  set_time_limit(3m)
  (first, second) = each(
    ("Eva van 't Hof", "Eva van ‘t Hof"),
    ("O'Brien", "OʼBrien"),
    ("E. Smith", "E.Smith"),
    ("De Luca", "DeLuca"),
    ("Yılmaz", "YILMAZ"),
  )

  tab = open_with_swap(first, second)
  expect tab.count(css(".ring.proposed")) == 0
  tab.click("Roster")
  expect tab.texts(css("tbody th")) == [first, "Bo"]
  add_doctors(tab, second)
  expect tab.texts(role(:alert)) == ["{first} is already on the roster."]
}

test "Ann Lee and Anne Lee are two doctors" {
  set_time_limit(2m)
  tab = open_with_swap("Ann Lee", "Anne Lee")
  expect tab.count(css(".ring.proposed")) == 1
  expect saved_document(tab).board.roster.doctors == ["Ann Lee", "Anne Lee", "Bo"]
}

// The page wrote this while it took E. Smith and E.Smith for two doctors.
const two_smiths: [u8] = embed "golden/two_smiths.json"

test "an older save keeps both of its Smiths, and each still gets the rows that were theirs" {
  set_time_limit(2m)
  tab = open_save(two_smiths.utf8_lossy())
  expect tab.texts(css(".ring.accepted .doctor")) == ["E. Smith", "Bo"]
  names = ["E. Smith", "E.Smith", "e.  smith", "E.SMITH"]
  import_rows(tab, List.filled_by(4, at => "2027-04-0{at + 1},8,20,Day,{names[at]}"))
  expect tab.texts(css("tbody th")) == ["E. Smith", "Bo", "E.Smith"]

  board = saved_document(tab).board
  expect board.accepted == [ring_of([1, 2])]
  expect board.roster.shifts.values().map(shift => shift.doctor) == [
    "E. Smith", "Bo", "E.Smith", "E. Smith",
    "E. Smith", "E.Smith", "E. Smith", "E.Smith",
  ]
}
