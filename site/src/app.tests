import random
import test_tabs { BrowserTab, css, open_tab, role, wait }
import ./page_steps {
  add_doctors, add_shift, export_sheet, offer, open_board, open_in_zone, open_roster, open_save,
  paste_sheet, replace_box, saved_document, set_limits, set_rest, upload_sheet,
}
import ./rules/board { Board }
import ./rules/fixtures { board_of, limited, shift_on }
import ./rules/limits { Limits, LongShift }

with test_tabs

test "a chief resident goes from an empty roster to three messages" {
  set_time_limit(2m)
  tab = open_tab("/")
  tab.click("Start your own roster")
  add_doctors(tab, "Ann\nBo\nCy")
  add_shift(tab, "Ann", "Sat 6 Mar")
  add_shift(tab, "Bo", "Tue 9 Mar")
  add_shift(tab, "Cy", "Thu 11 Mar")

  tab.click("Swaps")
  expect tab.texts(css("aside h2")) == ["Nothing to trade yet"]
  offer(tab, "ann")
  offer(tab, "bo")
  tab.click("Would take Ann, Sat 6 Mar On call")
  offer(tab, "cy")
  tab.click("Would take Bo, Tue 9 Mar On call")
  tab.click("Done")
  expect tab.texts(css("aside h2")) == ["No ring works yet"]
  tab.click("Ann agrees")
  tab.click("Accept Ann, Cy and Bo")

  tab.reload()
  tab.click("See the messages")
  expect tab.texts(css("article h3")) == ["Ann", "Bo", "Cy"]
  expect tab.has_text(
    css("article:first-child"),
    "You now work: On call, Thu 11 Mar 08:00 to 20:00, in place of Cy.",
  )
}

// New York's clocks go forward early on 14 March, so Ann would have 11 hours of rest and not 12.
test "a clock change counts in the rest check and the message, but not in the export's times" {
  set_time_limit(2m)
  rows = [
    "Date,Start,End,Shift,Doctor,End date",
    "2027-03-10,08:00,20:00,Day,Ann,2027-03-10",
    "2027-03-13,08:00,20:00,Day,Ann,2027-03-13",
    "2027-03-14,08:00,20:00,Late,Bo,2027-03-14",
  ]

  tab = open_in_zone("America/New_York")
  upload_sheet(tab, rows.join("\n"))
  tab.click("Import shifts")
  tab.click("Swaps")
  offer(tab, "wed")
  offer(tab, "bo")
  tab.click("Would take Ann, Wed 10 Mar Day")
  tab.click("Done")
  tab.click("Ann agrees")
  tab.click("Accept Ann and Bo")

  set_rest(tab, 12)
  tab.click("Keep things as they are")
  tab.click("Messages")
  expect tab.is_visible("Your shortest rest next to it is 11 h, and the rule is at least 11 h.")
  expect export_sheet(tab).utf8_lossy().lines()[1..] == [
    "2027-03-10,08:00,20:00,Day,Bo,2027-03-10",
    "2027-03-13,08:00,20:00,Day,Ann,2027-03-13",
    "2027-03-14,08:00,20:00,Late,Ann,2027-03-14",
  ]
}

test "the example doesn't replace someone's own roster without asking" {
  tab = open_roster()
  add_doctors(tab, "Ann")
  expect tab.count(css(".notice")) == 0
  tab.click("More")
  tab.click("Load the example")
  tab.click("Cancel")
  expect tab.count(css("tbody tr")) == 9
  tab.click("More")
  tab.click("Load the example")
  tab.click("Replace it")
  expect tab.count(css(".offer")) == 10 and tab.count(css(".notice")) == 1
}

test "a save that can't be read is reported" {
  tab = open_save("\{ not a roster")
  expect tab.has_text(role(:alert), "couldn't be read")
}

test "a change isn't made if another tab changes the board while it's being confirmed" {
  (tab, other) = (open_tab("/"), open_tab("/"))
  tab.click("Accept all 2")
  set_rest(tab, 25)
  other.click("Farid Haddad agrees")
  tab.click("Change and withdraw")
  expect tab.has_text(css(".toast"), "Another tab changed the board meanwhile")
  expect other.count(css(".arrow")) == 14 and other.count(css(".ring.accepted")) == 2
}

test "the example's accepted rings aren't replaced without asking" {
  tab = open_tab("/")
  tab.click("Accept all 2")
  tab.click("Start your own roster")
  expect tab.has_text(role(:dialog), "with 2 accepted rings")
  tab.click("Cancel")
  expect tab.count(css(".ring.accepted")) == 2
}

test "a yes doesn't cover a ring that another tab accepts while it's being asked for" {
  set_time_limit(2m)
  (tab, other) = (open_tab("/"), open_tab("/"))
  tab.click("Accept Chloe Tran, Ben Lindqvist and Amara Okafor")
  tab.click("Messages")
  tab.click("Write into the roster")
  other.click("Accept Dev Patel, Farid Haddad, Elena Rossi and Grace Kim")
  tab.click("Write them in")
  expect tab.has_text(css(".toast"), "Another tab changed the board meanwhile")
  expect other.count(css(".ring.accepted")) == 2

  tab.click("Start your own roster")
  other.click("Farid Haddad agrees")
  other.click("Accept Farid Haddad, Amara Okafor and Hugo Moreau")
  tab.click("Replace it")
  expect other.count(css(".ring.accepted")) == 3
}

test "the help explains the page" {
  tab = open_tab("/")
  tab.click("More")
  tab.click("How it works")
  expect tab.has_text(role(:dialog), "Times are in UTC")
}

test "every screen fits a phone" {
  tab = open_tab("/")
  tab.resize(360, 740)
  tab.click("Accept all 2")
  if each(false, true) {
    fields = [
      "Hours in seven days",
      "Hours of a long shift",
      "Hours of rest after it",
      "Shifts in a row",
    ]
    set_limits(tab, fields.map(label => (label, "168")))
  }

  for screen in ["Swaps", "Roster", "Messages"] {
    tab.click(role(:tab, screen))
    expect not tab.overflows_horizontally(css("html, .screen"))
  }
}

// Thirty doctors share four shifts a day, and offer the first sixty.
fn half_a_year() -> Board {
  var rng = random.new(1)
  shifts = List.filled_by(720, at => shift_on("Doctor {at * 7 % 30}", 20_880 + at / 4))
  arrows = List.filled_by(360, at => (1 + at / 6, 1 + rng.below(60)))
  board_of(shifts, arrows)
}

test "half a year of a large department, with sixty offers, still works" {
  set_time_limit(3m)
  tab = open_board(half_a_year())
  expect tab.count(css(".offer")) == 60
  proposed = tab.count(css(".offer.proposed"))
  expect proposed >= 55
  tab.click(css("button", showing: "Accept all"))
  expect tab.count(css(".offer.accepted")) == proposed
  tab.click("Messages")
  expect tab.count(css("article")) == 30

  // Few trades leave a week between shifts, so this withdraws most of the rings at once.
  set_rest(tab, 168)
  tab.click("Change and withdraw")
  document = saved_document(tab)
  expect document.cancelled.size == proposed - document.board.accepted.sum(ring => ring.size())
  expect tab.count(css("article.cancellation")) >= 25
}

test "a large department works with every limit on, and as one gets stricter" {
  set_time_limit(3m)
  limits = Limits {
    week_hours: 36,
    long_shift: LongShift { hours: 12, rest_hours: 24 },
    in_a_row: 2,
  }

  tab = open_board(limited(half_a_year(), limits))
  proposed = tab.count(css(".offer.proposed"))
  expect proposed >= 50
  tab.click(css("button", showing: "Accept all"))
  set_limits(tab, [("Hours in seven days", "12")])
  tab.click("Change and withdraw")
  document = saved_document(tab)
  expect document.cancelled.size == proposed - document.board.accepted.sum(ring => ring.size())
  expect document.cancelled.size >= 40
}

test "nothing panics under random use" {
  set_time_limit(3m)
  tab = open_tab("/")
  tab.run_random_steps(80)
}

test "an empty roster keeps the department's rest rule" {
  tab = open_tab("/")
  set_rest(tab, 14)
  tab.click("Start your own roster")
  expect tab.value("Hours of rest between shifts") == "14"
}

test "an import doesn't wipe out a roster that another tab has begun, unasked" {
  (tab, other) = (open_tab("/"), open_tab("/"))
  paste_sheet(tab, "date,start,end,doctor\n2027-04-13,8,20,Cy")
  other.click("Start your own roster")
  add_doctors(other, "Ann\nBo")
  tab.click("Import shifts")
  expect other.texts(css("tbody th")) == ["Ann", "Bo"]
}

type Replacement = empty | imported | example

fn ask_to_replace(tab: BrowserTab, replacement: Replacement) {
  if replacement is :imported {
    paste_sheet(tab, "date,start,end,doctor\n2027-04-13,8,20,Cy")
    if not tab.is_checked(replace_box) { tab.click(replace_box) }
    tab.click("Import shifts")
  } else {
    tab.click("More")
    tab.click(if replacement is :empty { "Start an empty roster" } else { "Load the example" })
  }
}

test "each way to replace one's own roster asks first, and only the example has its own rules" {
  set_time_limit(2m)
  replacement = each(Replacement.empty, Replacement.imported, Replacement.example)
  limits = Limits { week_hours: 60, in_a_row: 4 }
  board =
    limited(board_of([shift_on("Ann", 0), shift_on("Bo", 2)], [(1, 2)], rest_hours: 14), limits)
  tab = open_board(board)
  ask_to_replace(tab, replacement)
  expect saved_document(tab).board == board
    and not tab.has_text(css("dialog.confirm"), "cancellation")
  tab.click("Replace it")
  roster = saved_document(tab).board.roster
  expect not roster.doctors.has("Ann")
  expect roster.rest_hours == if replacement is :example { 11 } else { 14 }
  expect roster.limits == if replacement is :example { Limits {} } else { limits }
}

test "replacing even the example says that it clears the cancellations, and makes none" {
  set_time_limit(2m)
  replacement = each(Replacement.empty, Replacement.imported, Replacement.example)
  tab = open_tab("/")
  tab.click("Accept Chloe Tran, Ben Lindqvist and Amara Okafor")
  wait(1s)
  tab.click("Withdraw Chloe Tran, Ben Lindqvist and Amara Okafor")
  if each(false, true) {
    tab.click("Accept Dev Patel, Farid Haddad, Elena Rossi and Grace Kim")
  }

  ask_to_replace(tab, replacement)
  expect tab.has_text(css("dialog.confirm"), "It also clears 3 waiting cancellations.")
  tab.click("Replace it")
  expect saved_document(tab).cancelled == []
}
