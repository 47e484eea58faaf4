// Which rings the page proposes once limits are on, and what it says of the others.
import test_tabs { BrowserTab, css }
import ./page_steps { import_sheet, offer, open_board, open_in_zone, saved_document, set_limits }
import ./rules/board { Board }
import ./rules/fixtures {
  board_of, days_in_march, in_march, leaning_on_di, limited, three_offers_and,
}
import ./rules/limits { LimitNumber, Limits, LongShift }
import ./rules/shift { Shift, Time }

with test_tabs

const proposed = "proposed"

// What the page makes of the ring of Ann, Bo and Cy.
fn verdict(tab: BrowserTab) -> Text {
  if tab.texts(css(".ring.proposed .doctor")) == ["Ann", "Bo", "Cy"] { return proposed }
  expect tab.count(css(".ring.proposed")) == 0 and not tab.is_visible("Accept Ann, Bo and Cy")
  tab.texts(css(".ring.blocked .note")).join(" ")
}

fn verdict_on(board: Board) -> Text {
  tab = open_board(board)
  text = verdict(tab)
  tab.close()
  text
}

fn verdict_with(shifts: [Shift], limits: Limits) -> Text {
  verdict_on(three_offers_and(shifts, limits))
}

fn after_long(hours: LimitNumber, rest_hours: LimitNumber) -> Limits {
  Limits { long_shift: LongShift { hours, rest_hours } }
}

test "hours are counted in any 168, and a shift that's partly inside counts in part" {
  set_time_limit(2m)
  days = days_in_march("Ann", [17, 19, 21, 22])
  expect verdict_with(days, Limits { week_hours: 60 }) == proposed
  expect verdict_with(days, Limits { week_hours: 59 })
    == "Ann would have 60 h in seven days, from Tue 16 Mar Day to Mon 22 Mar Day, and the limit is 59 h."

  more = days + [in_march("Ann", 23, from: 7, to: 19)]
  expect verdict_with(more, Limits { week_hours: 61 }) == proposed
  expect verdict_with(more, Limits { week_hours: 60 })
    == "Ann would have 61 h in seven days, from Tue 16 Mar Day to Tue 23 Mar Day, and the limit is 60 h."
}

test "a shift that's received can't come too soon after a long one" {
  set_time_limit(2m)
  call = [in_march("Ann", 14, post: "Call", to: 32)]
  expect verdict_with(call, after_long(24, 24)) == proposed
  expect verdict_with(call, after_long(25, 25)) == proposed
  expect verdict_with(call, after_long(24, 25))
    == "Ann would have only 24 h of rest between Sun 14 Mar Call and Tue 16 Mar Day, and the limit is 25 h of rest after a shift of 24 h or more."
}

test "nor can a long one be received too soon before another" {
  set_time_limit(2m)
  (thursday, early) = (in_march("Ann", 18), each(0, 1))
  shifts = [
    in_march("Ann", 13),
    in_march("Bo", 16, post: "Call", to: 32),
    in_march("Cy", 18),
    Shift { ..thursday, start: Time { wall: thursday.start.wall - early } },
  ]

  found = verdict_on(limited(board_of(shifts, [(1, 2), (2, 3), (3, 1)]), after_long(24, 24)))
  if early == 0 {
    expect found == proposed
  } else {
    expect found.starts_with(
      "Ann would have only 23 h 59 min of rest between Tue 16 Mar Call and Thu 18 Mar Day,"
    )
  }
}

test "24 hours free of work ends a run, and a minute less doesn't" {
  set_time_limit(2m)
  (days, night) =
    (days_in_march("Ann", [17, 18]), in_march("Ann", 14, post: "Night", from: 20, to: 32))
  longer = Shift { ..night, end: Time { wall: night.end.wall + 1 } }
  expect verdict_with(days + [night], Limits { in_a_row: 3 }) == proposed
  expect verdict_with(days + [longer], Limits { in_a_row: 3 })
    == "Ann would have a run of 4 shifts, from Sun 14 Mar Night to Thu 18 Mar Day, and the limit is 3 shifts in a row."
}

test "a breach blocks a ring just if a traded shift has a part in it, even if it's no worse" {
  set_time_limit(2m)
  expect verdict_with(days_in_march("Cy", [22, 23, 24, 25]), Limits { week_hours: 36 }) == proposed
  expect verdict_with(days_in_march("Cy", [15, 16, 17]), Limits { week_hours: 36 })
    == "Cy would have 48 h in seven days, from Sat 13 Mar Day to Wed 17 Mar Day, and the limit is 36 h."
}

test "the night when the clocks go forward counts for an hour less" {
  set_time_limit(2m)
  zone = each("America/New_York", "UTC")
  tab = open_in_zone(zone)
  set_limits(tab, [("Hours in seven days", "23")])
  import_sheet(
    tab,
    "date,start,end,doctor\n2027-03-13,8,20,Ann\n2027-03-16,8,20,Bo\n2027-03-18,8,20,Cy\n2027-03-13,20,8,Bo",
  )
  tab.click("Swaps")
  for words in ["ann", "cy", "bo tue"] { offer(tab, words) }
  tab.click("Would take Cy, Thu 18 Mar On call")
  tab.click("Cy, Thu 18 Mar On call")
  tab.click("Would take Ann, Sat 13 Mar On call")
  tab.click("Ann, Sat 13 Mar On call")
  tab.click("Would take Bo, Tue 16 Mar On call")
  tab.click("Done")
  if zone == "UTC" {
    expect verdict(tab).starts_with("Bo would have 24 h in seven days")
  } else {
    expect verdict(tab) == proposed
  }
}

test "a ring that needs another to make room is accepted with it, and withdrawn with it" {
  set_time_limit(2m)
  tab = open_board(leaning_on_di())
  expect tab.count(css(".ring.proposed")) == 2
  expect tab.texts(css(".ring .note")) == [
    "To keep the rest rule and the limits, it's accepted together with the trade between Ann and Di.",
  ]
  tab.click("Accept Ann, Bo and Cy")
  expect tab.count(css(".ring.accepted")) == 2
  tab.click("Withdraw Ann and Di")
  expect tab.has_text(css("dialog.confirm"), "the limits: Ann, Bo and Cy.")
  tab.click("Change and withdraw")
  expect saved_document(tab).board.accepted == []
}

test "an arrow and its choice warn of each limit that it would break" {
  tab = open_board(three_offers_and(days_in_march("Ann", [17, 19, 21, 22]), Limits {
    week_hours: 59,
    in_a_row: 1,
  }))

  expect tab.count(css(".arrow.blocked")) == 1
  expect tab.count(css(`.arrow.blocked[aria-label^="Ann would give"]`)) == 1
  tab.click("Ann, Sat 13 Mar Day")
  expect tab.texts(css("aside .problem")) == [
    "That would mean 60 h in seven days, from Tue 16 Mar Day to Mon 22 Mar Day, and the limit is 59 h.",
    "That would mean a run of 2 shifts, from Tue 16 Mar Day to Wed 17 Mar Day, and the limit is 1 shift in a row.",
    "That would mean 60 h in seven days, from Wed 17 Mar Day to Mon 22 Mar Day, and the limit is 59 h.",
    "That would mean a run of 3 shifts, from Wed 17 Mar Day to Fri 19 Mar Day, and the limit is 1 shift in a row.",
  ]
}
