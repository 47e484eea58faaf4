import test_tabs { BrowserTab, css, open_tab, role }
import ../page_steps {
  add_doctors, export_sheet, import_sheet, open_board, open_in_zone, open_roster, paste_sheet,
  replace_box, saved_document, set_rest, upload_sheet, write_in,
}
import ../rules/fixtures { days_in_march, in_march, long_ago, three_offers_and }
import ../rules/limits { Limits, LongShift }
import ../rules/proposal { propose }
import ../rules/schedule { settled }
import ../rules/small_world { small_board }

with test_tabs

test "the example's roster begins next Monday, and can be paged through" {
  tab = open_roster()
  expect tab.texts(css("main h2")) == ["Mon 8 Mar to Sun 21 Mar 2027"]
  expect tab.count(css(".chart .mark")) == 28 and tab.count(css(".chart .mark.offered")) == 10
  expect tab.texts(css("tbody tr:first-child td:nth-child(7) b")) == ["Day"]
  expect tab.is_visible("Amara Okafor, Sat 13 Mar Day, offered")
  tab.click("Later week")
  expect tab.count(css(".chart .mark")) == 14
}

test "doctors are added a line at a time, and a repeated name adds none" {
  tab = open_roster()
  add_doctors(tab, "Ines Costa\n\nchloe tran")
  expect tab.texts(role(:alert)) == ["Chloe Tran is already on the roster."]
  expect tab.count(css("tbody tr")) == 8
  tab.type("Names, one on each line", "Ines Costa\n\n Jo Park ")
  tab.click("Save")
  expect tab.texts(css("tbody th"))[7..] == ["Hugo Moreau", "Ines Costa", "Jo Park"]
}

test "a doctor can be renamed, but not removed while they have shifts" {
  tab = open_roster()
  tab.click("Edit Dev Patel")
  tab.click("Remove")
  expect tab.texts(role(:alert))
    == ["That would leave 3 shifts uncovered. Reassign or delete them first."]
  tab.type("Name", "Devi Patel")
  tab.click("Save")
  expect tab.is_visible("Devi Patel, Sat 13 Mar Night, offered")
}

test "a shift is added, survives a reload, and is flagged if it breaks the rest rule" {
  tab = open_roster()
  expect tab.count(css(".short-rests")) == 0
  tab.click("Add a shift for Ben Lindqvist on Wed 10 Mar")
  tab.type("Shift name", "Early")
  tab.type("Starts", "06:30")
  tab.type("Ends", "14:00")
  expect tab.is_visible("Wed 10 Mar 06:30 to 14:00, 7 h 30 min.")
  tab.click("Save")
  tab.reload()
  tab.click("Roster")
  tab.click("The roster as entered breaks the 11 h rest rule in 1 place")
  expect tab.texts(css(".short-rests li"))
    == ["Ben Lindqvist has only 10 h 30 min of rest between Tue 9 Mar Day and Wed 10 Mar Early."]
  set_rest(tab, 10)
  expect tab.count(css(".short-rests")) == 0
}

test "a shift that ends before it starts, or has no date, can't be saved" {
  tab = open_roster()
  tab.click("Ben Lindqvist, Tue 9 Mar Day")
  tab.type("End date, if over 24 h", "2027-03-08")
  expect tab.is_disabled("Save")
  tab.type("End date, if over 24 h", "2027-03-11")
  expect tab.is_visible("Tue 9 Mar 08:00 to Thu 11 Mar 20:00, 60 h.") and tab.is_enabled("Save")
  tab.type("Date", "")
  expect tab.is_disabled("Save")
  tab.click("Cancel")
  expect tab.is_disabled("Undo")
}

test "a deleted shift comes back with Undo, and goes again with Redo" {
  tab = open_roster()
  tab.click("Amara Okafor, Sat 13 Mar Day, offered")
  tab.click("Delete")
  expect tab.count(css(".chart .mark")) == 27
  tab.click("Undo")
  expect tab.is_visible("Amara Okafor, Sat 13 Mar Day, offered")
  tab.click("Redo")
  expect tab.count(css(".chart .mark")) == 27
}

test "Undo never erases what another tab did" {
  (tab, other) = (open_roster(), open_roster())
  tab.click("Ben Lindqvist, Tue 9 Mar Day")
  tab.click("Delete")
  other.click("Chloe Tran, Thu 18 Mar Day")
  other.click("Delete")
  expect tab.count(css(".chart .mark")) == 26 and tab.is_disabled("Undo")
}

test "the night when the clocks go forward is an hour shorter" {
  tab = open_in_zone("America/New_York")
  tab.click("Roster")
  tab.click("Dev Patel, Sat 13 Mar Night, offered")
  expect tab.is_visible("Sat 13 Mar 20:00 to Sun 14 Mar 08:00, 11 h.")
}

test "a pasted roster replaces the example, once its mistake is mended" {
  tab = open_roster()
  paste_sheet(tab, "date,start,end,doctor\n13/4/2027,8:00,8:00,Ann")
  expect tab.texts(role(:alert)) == ["Row 2: “13/4/2027” isn't a date such as 2027-03-13."]
  expect tab.is_disabled("Import shifts")
  tab.type("Order of dates", "3/4/2027 is 3 April")
  expect tab.is_visible("Found 1 shift, from Tue 13 Apr 2027 to Tue 13 Apr 2027.")
  tab.click("Import shifts")
  expect tab.count(css(".chart .mark")) == 1 and tab.is_visible("Ann, Tue 13 Apr On call")
}

test "an import that replaces the roster asks before it drops accepted rings" {
  set_time_limit(2m)
  tab = open_tab("/")
  tab.click("Accept Chloe Tran, Ben Lindqvist and Amara Okafor")
  import_sheet(tab, "date,start,end,doctor\n2027-04-13,8,20,Ann")
  expect tab.count(
    role(:dialog),
    showing: "1 accepted ring: Chloe Tran, Ben Lindqvist and Amara Okafor",
  ) == 1
  tab.press("escape")
  expect tab.count(css(".chart .received")) == 3
  tab.click("Import shifts")
  tab.click("Replace it")
  expect tab.count(css(".chart .mark")) == 1 and tab.count(role(:dialog)) == 0
}

test "an exported file can be imported again without doubling anything" {
  tab = open_roster()
  upload_sheet(tab, export_sheet(tab))
  expect tab.is_visible("Found 28 shifts, from Mon 8 Mar 2027 to Sun 21 Mar 2027.")
  tab.click(replace_box)
  tab.click("Import shifts")
  expect tab.count(css(".chart .mark")) == 28 and tab.is_disabled("Undo")
}

test "an export that has accepted trades in it can be imported again too" {
  tab = open_tab("/")
  tab.click("Accept all 2")
  exported = export_sheet(tab)
  expect exported.contains("2027-03-13,08:00,20:00,Day,Ben Lindqvist,2027-03-13")
  upload_sheet(tab, exported)
  tab.click(replace_box)
  tab.click("Import shifts")
  expect tab.count(role(:dialog)) == 0
  expect tab.count(css(".chart .mark")) == 28 + 7 and tab.count(css(".chart .received")) == 7
}

test "moving a traded shift warns that its arrows and its ring will go" {
  tab = open_tab("/")
  tab.click("Accept all 2")
  tab.click("Roster")
  tab.click("Ben Lindqvist, Sat 13 Mar Day, received")
  expect tab.has_text(role(:dialog), "An accepted ring hands it to Ben Lindqvist.")
  tab.type("Ends", "21:00")
  expect tab.has_text(role(:dialog), "Its arrows will be erased")
  tab.click("Save")
  tab.click("Keep things as they are")
  expect tab.value("Ends") == "21:00"
  tab.click("Save")
  tab.click("Change and withdraw")
  expect tab.is_visible("Amara Okafor, Sat 13 Mar Day, offered")
    and tab.count(css(".chart .received")) == 4
}

test "a shift is offered from the roster" {
  tab = open_roster()
  tab.click("Ben Lindqvist, Tue 9 Mar Day")
  tab.click("Offer this shift on the canvas")
  tab.click("Save")
  tab.click("Swaps")
  expect tab.count(css(".offer")) == 11 and tab.is_visible("Ben Lindqvist, Tue 9 Mar Day")
}

test "an export begins with the mark that tells Excel how its accents are written" {
  expect export_sheet(open_roster()).starts_with("\u{feff}Date,")
}

test "importing a sheet from before a trade warns that the shifts would have two doctors" {
  set_time_limit(2m)
  tab = open_tab("/")
  tab.click("Accept Chloe Tran, Ben Lindqvist and Amara Okafor")
  write_in(tab)
  paste_sheet(tab, "date,start,end,shift,doctor\n2027-03-13,8,20,Day,Amara Okafor")
  expect tab.count(css("dialog .warning")) == 0
  tab.click(replace_box)
  expect tab.texts(css("dialog .warning li"))
    == ["Amara Okafor would work Sat 13 Mar Day as well as Ben Lindqvist."]
}

test "whatever has happened since an export, each shift that it would double is warned of" {
  set_time_limit(3m)
  var board = small_board(1)
  before = write_sheet(board)
  board.accept(propose(board, long_ago).rings, long_ago)
  sheet = each(before, write_sheet(board))
  match each("settle", "withdraw", "rename") {
    "settle" => board = settled(board)
    "withdraw" => board.withdraw(copy board.accepted[0])
    else => board.revise(:rename_doctor("Doctor 0", "Ann"))
  }

  tab = open_board(board)
  upload_sheet(tab, sheet)
  warned = tab.count(css("dialog .warning li"))
  tab.click("Import shifts")
  if tab.is_visible("Change and withdraw") { tab.click("Change and withdraw") }
  expect saved_document(tab).board.roster.shifts.size == board.roster.shifts.size + warned
}

fn click_beside_dialog(tab: BrowserTab) {
  tab.point_at(css("dialog"), -40.0, 40.0)
  tab.pointer_down()
  tab.pointer_up()
}

test "a stray click beside a form loses nothing that was typed, and Escape still closes it" {
  set_time_limit(2m)
  tab = open_roster()
  for (button, field) in [
    ("Add doctors", "Names, one on each line"),
    ("Import", "Rows"),
    ("Ben Lindqvist, Tue 9 Mar Day", "Shift name"),
  ] {
    tab.click(button)
    tab.type(field, "Ines")
    click_beside_dialog(tab)
    expect tab.value(field) == "Ines"
    tab.press("escape")
    expect tab.count(css("dialog")) == 0
  }
}

test "the roster lists each breach of a limit once" {
  shifts = days_in_march("Cy", [22, 23, 24, 25])
    + [in_march("Bo", 2, post: "Call", to: 32), in_march("Bo", 4)]
  limits = Limits {
    week_hours: 36,
    long_shift: LongShift { hours: 24, rest_hours: 36 },
    in_a_row: 2,
  }

  tab = open_board(three_offers_and(shifts, limits))
  expect tab.count(css(".ring.proposed")) == 1
  tab.click("Roster")
  tab.click("The roster as entered breaks the limits in 3 places")
  expect tab.texts(css(".breaches li")) == [
    "Bo has only 24 h of rest between Tue 2 Mar Call and Thu 4 Mar Day, and the limit is 36 h of rest after a shift of 24 h or more.",
    "Cy has up to 48 h in seven days, from Thu 18 Mar Day to Thu 25 Mar Day, and the limit is 36 h.",
    "Cy has a run of 4 shifts, from Mon 22 Mar Day to Thu 25 Mar Day, and the limit is 2 shifts in a row.",
  ]
}

test "a long shift name is shown whole in a window 1280 wide" {
  post = each("Senior night", "Otorhinolaryngology second on call")
  tab = open_board(three_offers_and([in_march("Ann", 9, post: post)], Limits {}))
  tab.resize(1280, 720)
  tab.click("Roster")
  (mark, name) =
    (tab.bounding_box("Ann, Tue 9 Mar {post}"), tab.bounding_box(css(".mark b", text: post)))
  expect not tab.overflows_horizontally(css(".chart, .mark, .mark b"))
  expect name.width <= mark.width and name.y + name.height <= mark.y + mark.height
}

test "at any width, Add doctors is to the right of Clear old shifts, and not alone on a line" {
  set_time_limit(2m)
  tab = open_roster()
  for width in [320, 390, 500, 576, 700, 800, 1280] {
    tab.resize(width, 800)
    (clear, add) = (tab.bounding_box("Clear old shifts"), tab.bounding_box("Add doctors"))
    expect add.y == clear.y and clear.x + clear.width <= add.x
    expect not tab.overflows_horizontally(css("html, .screen"))
  }
}
