// What the page asks before a ring is withdrawn.
import test_tabs { BrowserTab, css, role }
import ./page_steps { add_shift, clock_at, on_day_0, open_board, question, saved_document }
import ./rules/board { Board }
import ./rules/fixtures {
  in_march, leaning_on_cy, limited, long_ago, ring_of, shift_on, three_traded,
}
import ./rules/limits { Limits }
import ./rules/shift { Shift, Time }

with test_tabs

const withdraw = "Withdraw Ann, Bo and Cy"
const double_booked = "Ann would have Sat 13 Mar Day and Sat 13 Mar Clinic at the same time."

fn traded_and_given(shift: Shift) -> Board {
  var board = three_traded()
  board.revise(:add_shift(shift))
  board
}

fn say_yes(tab: BrowserTab) { tab.click(css(".confirm-buttons .danger")) }

test "a withdrawal that would double-book a doctor asks first, by the button or by an edit" {
  set_time_limit(2m)
  tab = open_board(traded_and_given(in_march("Ann", 13, post: "Clinic", from: 9, to: 17)))
  before = saved_document(tab)
  tab.click(withdraw)
  expect question(tab) == ["Withdraw this ring?", double_booked]
  tab.click("Keep things as they are")
  expect saved_document(tab) == before and tab.is_disabled("Undo")

  tab.click("Bo, Tue 16 Mar Day")
  tab.click("Would take Cy, Thu 18 Mar Day")
  expect tab.has_text(role(:dialog), double_booked)
  expect tab.has_text(role(:dialog), "no longer be agreed or keep the rest rule: Ann, Bo and Cy.")
  say_yes(tab)
  expect tab.count(css("dialog")) == 0 and saved_document(tab).board.accepted == []
  tab.click("Roster")
  tab.click(css(".short-rests summary"))
  expect tab.texts(css(".short-rests li"))
    == ["Ann has Sat 13 Mar Day and Sat 13 Mar Clinic at the same time."]
}

test "a withdrawal that leaves exactly the rule asks nothing, and one a minute short asks" {
  set_time_limit(2m)
  clinic = in_march("Ann", 14, post: "Clinic", from: 7, to: 15)
  early = each(0, 1)
  tab = open_board(traded_and_given(Shift {
    ..clinic,
    start: Time { wall: clinic.start.wall - early },
  }))

  tab.click(withdraw)
  if early == 1 {
    expect tab.has_text(
      role(:dialog),
      "Ann would have only 10 h 59 min of rest between Sat 13 Mar Day and Sun 14 Mar Clinic.",
    )
    say_yes(tab)
  }

  expect tab.count(css("dialog")) == 0 and saved_document(tab).board.accepted == []
}

test "a withdrawal asks first if one of the ring's shifts has begun"
    with Clock = clock_at(14, 9, 0) {
  tab = open_board(three_traded())
  tab.click(withdraw)
  expect tab.has_text(role(:dialog), "Ann's Sat 13 Mar Day has already begun.")
  expect not tab.has_text(role(:dialog), "16 Mar")
  tab.click("Keep things as they are")
  expect saved_document(tab).board == three_traded()
}

test "one question covers a ring that goes with another, and what it hands back"
    with Clock = on_day_0() {
  var board = leaning_on_cy()
  board.accept([ring_of([1, 2]), ring_of([3, 4])], long_ago)
  board.revise(:add_shift(shift_on("Bo", 4, from: 20, to: 32)))
  tab = open_board(board)
  tab.click("Withdraw Ann and Cy")
  expect tab.has_text(role(:dialog), "keep the rest rule: Ann and Bo.")
  expect tab.has_text(
    role(:dialog),
    "Bo would have no rest between Mon 5 Jan Ward and Tue 6 Jan Ward.",
  )
  say_yes(tab)
  expect tab.count(css("dialog")) == 0 and saved_document(tab).board.accepted == []
}

test "a withdrawal asks first if it would hand a shift back into a breach" {
  set_time_limit(2m)
  tab = open_board(limited(three_traded(), Limits { week_hours: 36 }))
  tab.click("Roster")
  for day in ["Mon 8 Mar", "Wed 10 Mar", "Thu 11 Mar"] {
    add_shift(tab, "Ann", day)
    expect tab.count(css("dialog")) == 0
  }

  before = saved_document(tab)
  expect before.board.accepted.size == 1 and tab.count(css(".breaches")) == 0
  tab.click("Swaps")
  tab.click(withdraw)
  breach = "48 h in seven days, from Mon 8 Mar Day to Sat 13 Mar Day, and the limit is 36 h."
  expect tab.has_text(role(:dialog), "Ann would have {breach}")
  tab.click("Keep things as they are")
  expect saved_document(tab) == before

  tab.click(withdraw)
  say_yes(tab)
  tab.click("Roster")
  tab.click(css(".breaches summary"))
  expect tab.texts(css(".breaches li")) == ["Ann has up to {breach}"]
}
