import test_tabs { BrowserTab, css, role, wait }
import ../page_steps {
  clock_at, export_sheet, open_board, open_clearing, question, saved_document, set_limits, write_in,
}
import ../rules/board { Change }
import ../rules/fixtures {
  arrow, board_of, days_in_march, in_february, in_march, limited, long_ago, ring_of, three_offers,
  three_traded, with_february,
}
import ../rules/limits { Limits, LongShift }
import ../rules/roster { ShiftId }
import ../rules/shift { Shift, Time }

with test_tabs
with Clock = clock_at(1, 9, 0)

const day_field = "Shifts that had ended by 00:00 on"

fn choose(tab: BrowserTab, day: Str) {
  tab.type(day_field, day)
  tab.click("Continue")
}

fn clear_at(tab: BrowserTab, day: Str) {
  open_clearing(tab)
  choose(tab, day)
  tab.click("Clear")
}

// The date and the doctor of each row.
fn exported(tab: BrowserTab) -> List<Text> {
  export_sheet(tab).utf8_lossy().lines()[1..].map(line => {
    cells = line.split(',').list()
    "{cells[0]} {cells[4]}"
  })
}

const march_rows: List<Text> = ["2027-03-13 Ann", "2027-03-16 Bo", "2027-03-18 Cy"]

test "it says how many shifts will go, and they only go after a yes" {
  set_time_limit(2m)
  tab = open_board(with_february(three_offers()))
  open_clearing(tab)
  choose(tab, "2027-02-10")
  expect question(tab) == [
    "Clear 3 shifts?",
    "3 shifts that had ended by 00:00 on Wed 10 Feb 2027 will go, with any cards and arrows. Undo brings them back until you leave the page.",
  ]

  tab.click("Keep things as they are")
  tab.click("Cancel")
  expect exported(tab).size == 7 and tab.is_disabled("Undo")
  clear_at(tab, "2027-02-10")
  expect exported(tab) == ["2027-02-09 Cy"] + march_rows
  for _ in 0..4 { tab.click("Earlier week") }
  expect tab.is_visible("Cy, Tue 9 Feb Night") and tab.count(css(".chart .mark")) == 1
}

test "the form is out of sight behind the question, and comes back as it was after a no" {
  set_time_limit(2m)
  tab = open_board(with_february(three_offers()))
  open_clearing(tab)
  choose(tab, "2027-02-10")
  expect tab.is_visible(css("dialog.confirm")) and not tab.is_visible(css("#clear-title"))
  tab.click("Keep things as they are")
  expect tab.is_visible(css("#clear-title")) and tab.value(day_field) == "2027-02-10"
  expect tab.is_focused("Continue")
}

test "the day is today at first, the doctors and the proposal stay, and it's saved" {
  set_time_limit(2m)
  tab = open_board(with_february(three_offers()))
  open_clearing(tab)
  expect tab.value(day_field) == "2027-03-01"
  tab.click("Continue")
  expect question(tab)[0] == "Clear 4 shifts?"
  tab.click("Clear")
  expect tab.texts(css("tbody th")) == ["Ann", "Bo", "Cy", "Di"]
  tab.click("Swaps")
  expect tab.texts(css(".ring.proposed .doctor")) == ["Ann", "Bo", "Cy"]
  tab.reload()
  expect exported(tab) == march_rows
}

test "a cleared shift's card and arrows go, and one Undo brings everything back" {
  set_time_limit(2m)
  changes = [Change.offer(ShiftId(4)), :draw(arrow(4, 2)), :draw(arrow(3, 4))]
  tab = open_board(with_february(three_offers()).revised(changes))
  tab.press_in("Ann, Mon 1 Feb Day", "down")
  before = saved_document(tab)
  clear_at(tab, "2027-02-10")
  after = saved_document(tab)
  tab.click("Swaps")
  expect tab.count(css(".offer")) == 3 and tab.count(css(".arrow")) == 3
  expect after.places == before.places.filter((id, _) => id != ShiftId(4))
  tab.click("Undo")
  expect saved_document(tab) == before
  expect tab.count(css(".offer")) == 4 and tab.count(css(".arrow")) == 5
  tab.click("Redo")
  expect saved_document(tab) == after and after.board.roster.shifts.size == 4
}

test "an accepted ring stays, with its confirmations" {
  set_time_limit(2m)
  tab = open_board(with_february(three_traded()))
  clear_at(tab, "2027-02-10")
  expect saved_document(tab).board.accepted == [ring_of([1, 2, 3])]
  tab.click("Messages")
  expect tab.count(css("article.confirmation")) == 3 and tab.count(css("article.cancellation")) == 0
}

test "waiting cancellations stay, word for word" {
  set_time_limit(2m)
  tab = open_board(with_february(three_traded()))
  tab.click("Withdraw Ann, Bo and Cy")
  tab.click("Messages")
  waiting = tab.texts(css("article.cancellation"))
  clear_at(tab, "2027-02-10")
  tab.click("Messages")
  expect waiting.size == 3 and tab.texts(css("article.cancellation")) == waiting
}

test "a later day, no day and a day with nothing to clear each get a reason, and change nothing" {
  set_time_limit(2m)
  board = with_february(three_offers())
  tab = open_board(board)
  open_clearing(tab)
  for (day, reason) in [
    ("2027-03-02", "Choose today or an earlier day. Only shifts that are over can be cleared."),
    ("", "Choose a day."),
    ("2027-02-01", "There's nothing to clear. No shift had ended by 00:00 on Mon 1 Feb 2027."),
    ("1000-01-01", "There's nothing to clear. No shift had ended by 00:00 on Wed 1 Jan 1000."),
  ] {
    choose(tab, day)
    expect tab.texts(role(:alert)) == [reason]
  }

  // The field itself refuses a year that's cut short, so the last reason mustn't linger.
  choose(tab, "0027-02-10")
  expect tab.texts(role(:alert)) == [] and question(tab) == []
  tab.click("Cancel")
  expect tab.is_disabled("Undo") and saved_document(tab).board == board
}

test "it says how many old shifts have to stay, and why" {
  set_time_limit(2m)
  shifts = [
    in_february("Ann", 1), in_march("Bo", 16), in_february("Cy", 3), in_february("Di", 5),
    in_february("Di", 28, from: 16, to: 24), in_february("Bo", 12),
  ]
  var board = board_of(shifts, [(1, 2), (2, 1), (3, 4), (4, 3)])
  board.accept([ring_of([1, 2]), ring_of([3, 4])], long_ago)
  tab = open_board(board)
  tab.click("Withdraw Cy and Di")
  tab.click("Withdraw anyway")
  reasons = [
    "1 old shift stays for an accepted ring, until you write the trades into the roster.",
    "2 old shifts stay for a waiting cancellation, until you dismiss it.",
    "1 old shift stays for now, to count toward rest or a limit in new trades.",
  ].join(" ")

  open_clearing(tab)
  tab.click("Continue")
  expect question(tab)[0] == "Clear 1 shift?" and question(tab)[1].ends_with(reasons)
  tab.click("Clear")
  expect exported(tab)
    == ["2027-02-01 Bo", "2027-02-03 Cy", "2027-02-05 Di", "2027-02-28 Di", "2027-03-16 Ann"]
  open_clearing(tab)
  tab.click("Continue")
  expect tab.texts(role(:alert)) == ["There's nothing to clear. {reasons}"]
}

fn days_in_february(doctor: Str, first: Int, last: Int) -> List<Shift> {
  List.filled_by(last - first + 1, at => in_february(doctor, first + at))
}

test "the last 168 hours stay with the limits off, and count for a limit that's set afterward" {
  set_time_limit(2m)
  cys = in_february("Cy", 22, from: 1, to: 9)
  dis = Shift { ..cys, doctor: "Di", end: Time { wall: cys.end.wall + 1 } }
  shifts = [in_march("Ann", 13), in_march("Bo", 2), cys, dis] + days_in_february("Ann", 25, 28)
  tab = open_board(board_of(shifts, [(1, 2), (2, 1)]))
  open_clearing(tab)
  tab.click("Continue")
  expect question(tab)[0] == "Clear 1 shift?" and question(tab)[1].contains(" 5 old shifts stay ")
  tab.click("Clear")
  expect saved_document(tab).board.roster.shifts.values() == shifts.filter(shift => shift != cys)

  tab.click("Swaps")
  expect tab.count(css(".ring.proposed")) == 1
  set_limits(tab, [("Hours in seven days", "48")])
  expect tab.count(css(".ring.proposed")) == 0
  expect tab.has_text(css("aside"), "Ann would have 60 h in seven days")
}

test "a run that isn't over stays whole with the limits off, however long ago it began" {
  set_time_limit(2m)
  offered = [in_march("Ann", 13), in_march("Bo", 1, from: 12)]
  tab = open_board(board_of(offered + days_in_february("Ann", 18, 28), [(1, 2), (2, 1)]))
  open_clearing(tab)
  tab.click("Continue")
  expect tab.texts(role(:alert)) == [
    "There's nothing to clear. 11 old shifts stay for now, to count toward rest or a limit in new trades.",
  ]

  tab.click("Cancel")
  tab.click("Swaps")
  for (most, proposed) in [("11", 0), ("12", 1)] {
    set_limits(tab, [("Shifts in a row", most)])
    expect tab.count(css(".ring.proposed")) == proposed
  }
}

test "a confirmation keeps its figures, and their shifts go once the trades are written in" {
  set_time_limit(2m)
  shifts = [in_march("Ann", 13), in_february("Bo", 20), in_february("Ann", 1)]
    + days_in_february("Ann", 17, 19)
  var board = limited(board_of(shifts, [(1, 2), (2, 1)]), Limits { week_hours: 48 })
  board.accept([ring_of([1, 2])], long_ago)
  tab = open_board(board)
  open_clearing(tab)
  tab.click("Continue")
  expect question(tab)[0] == "Clear 1 shift?"
  expect question(tab)[1].ends_with(
    "3 old shifts stay for the figures in a confirmation, until you write the trades into the roster."
  )

  tab.click("Clear")
  expect exported(tab)[0] == "2027-02-17 Ann"
  tab.click("Messages")
  anns = tab.texts(css("article.confirmation"))[0]
  expect anns.contains("Your shortest rest next to it is 12 h,")
  expect anns.contains("Your busiest seven days with it come to 48 h,")

  write_in(tab)
  open_clearing(tab)
  tab.click("Continue")
  expect question(tab)[0] == "Clear 4 shifts?"
  tab.click("Clear")
  expect exported(tab) == ["2027-03-13 Bo"]
}

// At 09:00 UTC it's 23:00 on 28 February in Honolulu, and 22:00 on 1 March in Auckland.
test "today and 00:00 are by the roster's time zone, and not the device's" {
  set_time_limit(2m)
  (zone, utc_offset, today, tomorrow) = each(
    ("Pacific/Honolulu", -10 * 60, "2027-02-28", "2027-03-01"),
    ("Pacific/Auckland", 13 * 60, "2027-03-01", "2027-03-02"),
  )

  shifts = [in_february("Ann", 9, to: 24), in_february("Bo", 9, to: 25)].map(shift => Shift {
    ..shift,
    start: Time { ..shift.start, utc_offset },
    end: Time { ..shift.end, utc_offset },
  })

  tab = open_board(board_of(shifts, []), zone: zone)
  open_clearing(tab)
  expect tab.value(day_field) == today
  choose(tab, tomorrow)
  expect tab.has_text(role(:alert), "Choose today or an earlier day.")
  choose(tab, "2027-02-10")
  tab.click("Clear")
  expect exported(tab) == ["2027-02-09 Bo"]
}

test "on a page that's left open, today moves on, and the last shift can go"
    with Clock = clock_at(1, 23, 59) {
  set_time_limit(2m)
  tab = open_board(board_of([in_february("Ann", 22, from: 16, to: 24)], []))
  wait(1m)
  open_clearing(tab)
  expect tab.value(day_field) == "2027-03-02"
  tab.click("Continue")
  tab.click("Clear")
  expect exported(tab) == [] and tab.texts(css("tbody th")) == ["Ann"]
}

test "a year of a large department is cleared, all but the week that the limits still count" {
  set_time_limit(3m)
  past = List.filled_by(1460, at => in_february("Doctor {at * 7 % 30}", 28 - at / 4))
  limits = Limits {
    week_hours: 60,
    long_shift: LongShift { hours: 12, rest_hours: 24 },
    in_a_row: 4,
  }

  arrows = List.filled_by(120, at => (1 + at, 2 + at))
  tab = open_board(limited(board_of(past + days_in_march("Ann", [13]), arrows), limits))
  open_clearing(tab)
  tab.click("Continue")
  expect question(tab)[0] == "Clear 1,432 shifts?"
    and question(tab)[1].contains("28 old shifts stay")
  tab.click("Clear")
  board = saved_document(tab).board
  expect board.roster.shifts.size == 29 and board.wishes.arrows.size == 27
}
