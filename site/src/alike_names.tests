// Which names are one doctor: on the roster, in an import and on the page.
import json
import messages
import random
import test_tabs { BrowserTab, css, role }
import unicode
import ./page_steps { add_doctors, import_sheet, offer, open_board, open_save, saved_document }
import ./rules/board { Board }
import ./rules/fixtures { board_of, long_ago, ring_of, roster_of, shift_on }
import ./rules/roster { Roster }
import ./sheets/exporting { write_sheet }
import ./sheets/merging { changes_to_add }
import ./sheets/reading { read_sheet }

fn are_one_doctor(first: Str, second: Str) -> Bool {
  var roster = Roster()
  _ = roster.add_doctor(first) catch _ { panic("the name isn't blank") }
  _ = roster.add_doctor(second) catch _ { return true }
  false
}

// Each row has the ways to write one piece of a name. No two rows are alike.
const spellings: List<List<Text>> = [
  ["'", "’", "‘", "ʼ", "´", "`"],
  ["i", "I", "ı", "İ", "i\u{307}", "I\u{307}"],
  ["í", "Í", "i\u{301}", "ı\u{301}", "İ\u{301}"],
  ["ị", "Ị", "ı\u{323}", "İ\u{323}"],
  ["ë", "Ë", "e\u{308}"],
  ["ė", "Ė"],
  ["e", "E"],
  ["ß", "ss", "SS", "s s"],
  ["l", "L"],
  ["."],
  ["-"],
]

const gaps: List<Text> = ["", "", "", " ", "  ", "\t", "\u{a0}", "\u{3000}", "\u{200b}", "\u{ad}"]

fn spelled(edit rng: random.Rng, rows: [Int]) -> Text {
  var name = "N"
  for row in rows {
    name += gaps[rng.below(gaps.size)] + spellings[row][rng.below(spellings[row].size)]
  }

  name
}

test "two names are one doctor just when they're made of the same pieces" (seed: Int) {
  var rng = random.new(seed)
  rows = List.filled_by(1 + rng.below(6), _ => rng.below(spellings.size))
  name = spelled(edit rng, rows)
  for row in 0..spellings.size {
    var other = copy rows
    other[rng.below(rows.size)] = row
    expect are_one_doctor(name, spelled(edit rng, other)) == (other == rows)
  }

  expect not are_one_doctor(name, spelled(edit rng, rows[1..]))
}

test "whatever letter a name has, it's the same doctor in capitals, and however it's composed" {
  for code in 0x20..0x2200 {
    name = "N{Char(u32(code))}n"
    for other in [unicode.upper(name), unicode.lower(name), unicode.nfd(name)] {
      expect are_one_doctor(name, other)
    }
  }
}

test "two doctors can't share a name, and none can be blank" {
  var roster = Roster()
  expect roster.add_doctor("  Zoë Adler ") == "Zoë Adler"
  expect roster.add_doctor("ZOË ADLER") fails :name_taken("Zoë Adler")
  expect roster.add_doctor(" ") fails :blank_name
  _ = roster.add_doctor("Bo")
  expect roster.rename_doctor("Bo", "zoë adler") fails :name_taken("Zoë Adler")
}

test "a rename can't merge two doctors, even in a save that has their names alike" {
  saved = json.encode(roster_of([shift_on("ann", 0), shift_on("Bo", 1)])).replace("Bo", "Ann")
  var roster = json.decode<Roster>(saved)
  expect roster.rename_doctor("ann", "Ann") fails :name_taken("Ann")
}

test "names that look alike are one doctor, whether they're imported, added or renamed" {
  gap = each(" ", "  ", "\t", "\u{a0}", " \u{202f}", " \u{200b} ")
  (e, apostrophe) = (each("ë", "Ë", "e\u{308}"), each("'", "’"))
  invisible = each("", "\u{200b}", "\u{200e}", "\u{ad}", "\u{feff}")
  alike = "{invisible}Zo{e}{gap}O{apostrophe}Bri{invisible}en{gap}{invisible}"

  var board = board_of([shift_on("Zoë O'Brien", 0), shift_on("Bo", 1)], [])
  expect changes_to_add(board, [shift_on(alike, 2)]) == [:add_shift(shift_on("Zoë O'Brien", 2))]
  expect board.revise(:add_doctor(alike)) fails :name_taken("Zoë O'Brien")
  expect board.revise(:rename_doctor("Bo", alike)) fails :name_taken("Zoë O'Brien")
}

test "names that look different are different doctors" {
  names: List<Text> = ["Li Na", "Linna", "Li-Na", "Lí Na", "Li Na B"]
  changes = changes_to_add(board_of([], []), names.map(name => shift_on(name, 0)))
  expect changes.count(change => change is :add_doctor(_)) == names.size
}

test "a stray space in a name doesn't hide a doctor's shift from the rest check"
    with Intl = messages.English {} {
  var board = board_of([shift_on("Ann Lee", 0), shift_on("Bo", 5)], [(1, 2), (2, 1)])
  sheet = "date,start,end,shift,doctor\n1970-01-06,8,20,Clinic,Ann  Lee"
  for change in changes_to_add(board, read_sheet(sheet, :day_first, "UTC")) { board.revise(change) }
  expect board.accept([ring_of([1, 2])], long_ago) fails :too_little_rest(_)
}

test "an export doesn't merge two alike names that an older save has"
    with Intl = messages.English {} {
  saved = json.encode(board_of([shift_on("Ann Lee", 0), shift_on("Bo", 1)], []))
  board = json.decode<Board>(saved.replace("Bo", "Ann  Lee"))
  expect changes_to_add(board, read_sheet(write_sheet(board), :day_first, "UTC")) == []
}

fn import_rows(tab: BrowserTab, rows: [Text]) {
  import_sheet(tab, "Date,Start,End,Shift,Doctor\n{rows.join("\n")}")
}

// The first would swap her Day for Bo's Ward, at whose hours the second has a Clinic.
fn open_with_swap(first: Str, second: Str) -> BrowserTab {
  tab = open_board(board_of([], []))
  import_rows(tab, [
    "2027-03-13,08:00,20:00,Day,{first}",
    "2027-03-16,08:00,20:00,Clinic,{second}",
    "2027-03-16,08:00,20:00,Ward,Bo",
  ])

  tab.click("Swaps")
  offer(tab, "day")
  offer(tab, "ward")
  tab.click("Would take {first}, Sat 13 Mar Day")
  tab.click("{first}, Sat 13 Mar Day")
  tab.click("Would take Bo, Tue 16 Mar Ward")
  tab.click("Done")
  expect tab.count(css(".arrow")) == 2
  tab
}

test "two spellings are one doctor, who can't swap into the hours of her own Clinic"
    with test_tabs {
  set_time_limit(3m)
  (first, second) = each(
    ("Eva van 't Hof", "Eva van ‘t Hof"),
    ("O'Brien", "OʼBrien"),
    ("E. Smith", "E.Smith"),
    ("De Luca", "DeLuca"),
    ("Yılmaz", "YILMAZ"),
  )

  tab = open_with_swap(first, second)
  expect tab.count(css(".ring.proposed")) == 0
  tab.click("Roster")
  expect tab.texts(css("tbody th")) == [first, "Bo"]
  add_doctors(tab, second)
  expect tab.texts(role(:alert)) == ["{first} is already on the roster."]
}

test "Ann Lee and Anne Lee are two doctors" with test_tabs {
  set_time_limit(2m)
  tab = open_with_swap("Ann Lee", "Anne Lee")
  expect tab.count(css(".ring.proposed")) == 1
  expect saved_document(tab).board.roster.doctors == ["Ann Lee", "Anne Lee", "Bo"]
}

// The page wrote this while it took E. Smith and E.Smith for two doctors.
const two_smiths: [u8] = embed "golden/two_smiths.json"

test "an older save keeps both of its Smiths, and each still gets the rows that were theirs"
    with test_tabs {
  set_time_limit(2m)
  tab = open_save(two_smiths.utf8_lossy())
  expect tab.texts(css(".ring.accepted .doctor")) == ["E. Smith", "Bo"]
  names = ["E. Smith", "E.Smith", "e.  smith", "E.SMITH"]
  import_rows(tab, List.filled_by(4, at => "2027-04-0{at + 1},8,20,Day,{names[at]}"))
  expect tab.texts(css("tbody th")) == ["E. Smith", "Bo", "E.Smith"]

  board = saved_document(tab).board
  expect board.accepted == [ring_of([1, 2])]
  expect board.roster.shifts.values().map(shift => shift.doctor) == [
    "E. Smith", "Bo", "E.Smith", "E. Smith",
    "E. Smith", "E.Smith", "E. Smith", "E.Smith",
  ]
}
