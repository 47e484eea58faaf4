import test_tabs { css, open_tab, role }
import ../page_steps { on_day_0, open_board, set_rest }
import ../rules/board { Board }
import ../rules/fixtures { board_of, in_march, leaning_on_cy, shift_on }
import ../rules/roster { ShiftId }

with test_tabs

const three = "Chloe Tran, Ben Lindqvist and Amara Okafor"
const five = "Chloe Tran, Ben Lindqvist, Dev Patel, Farid Haddad and Elena Rossi"

test "the example's proposal is a ring of three and a ring of four" {
  tab = open_tab("/")
  expect tab.texts(css("aside h2")) == ["7 of 10 offers can be traded"]
  expect tab.texts(css(".ring.proposed li")).sorted() == [
    "Amara Okafor gives Sat 13 Mar Day and gets Wed 10 Mar Day",
    "Ben Lindqvist gives Tue 16 Mar Day and gets Sat 13 Mar Day",
    "Chloe Tran gives Wed 10 Mar Day and gets Tue 16 Mar Day",
    "Dev Patel gives Sat 13 Mar Night and gets Wed 17 Mar Night",
    "Elena Rossi gives Sat 20 Mar Day and gets Mon 15 Mar Day",
    "Farid Haddad gives Wed 17 Mar Night and gets Sat 20 Mar Day",
    "Grace Kim gives Mon 15 Mar Day and gets Sat 13 Mar Night",
  ]

  expect tab.texts(css(".ring .note")) == [
    "Ask Farid Haddad to take Thu 18 Mar Night for Wed 10 Mar Night.",
    "It works too, in place of some of the proposal.",
    "Hugo Moreau would have no rest between Fri 12 Mar Night and Sat 13 Mar Day.",
  ]
}

test "five other rings are listed, and the rest on request" {
  shifts = [in_march("Ann", 10), in_march("Bo", 12), in_march("Cy", 14), in_march("Di", 16)]
  tab = open_board(board_of(shifts, List.filled_by(16, at => (1 + at / 4, 1 + at % 4))))
  expect tab.count(css(".arrow")) == 12 and tab.count(css(".ring.proposed")) == 2
  expect tab.texts(css("aside h2")) == ["4 of 4 offers can be traded"]
  others = css("[aria-label='Other rings'] .ring")
  expect tab.count(others) == 5
  tab.click("Show 13 more")
  expect tab.count(others) == 18
}

test "accepting the ring of five rules out the others, until it's withdrawn" {
  tab = open_tab("/")
  tab.click("Accept {five}")
  expect tab.texts(css("aside h2")) == ["5 of 10 offers are traded"]
  expect tab.count(css(".ring"), showing: "One of its shifts is in an accepted ring.") == 3
  expect tab.count(css(".arrow.accepted")) == 5 and tab.count(css(".arrow.proposed")) == 0
  tab.click("Withdraw {five}")
  expect tab.texts(css("aside h2")) == ["7 of 10 offers can be traded"]
}

test "accepted trades show on the roster" {
  tab = open_tab("/")
  tab.click("Accept all 2")

  // Ben's other arrow is out of play, and isn't judged against the Saturday that he now has.
  expect tab.count(css(".arrow.spent")) == 4 and tab.count(css(".arrow.blocked")) == 0
  tab.click("Roster")
  expect tab.is_visible("Amara Okafor, Sat 13 Mar Day, given")
  expect tab.is_visible("Ben Lindqvist, Sat 13 Mar Day, received")
  expect tab.count(css(".chart .received")) == 7
}

test "a stricter rest rule asks before it withdraws a ring" {
  tab = open_tab("/")
  tab.click("Accept all 2")

  // Each ring leaves someone just 24 hours, such as Chloe from Monday morning to Tuesday's day.
  set_rest(tab, 25)
  expect tab.has_text(role(:dialog), "Dev Patel, Farid Haddad, Elena Rossi and Grace Kim")
  tab.click("Keep things as they are")
  expect tab.value("Hours of rest between shifts") == "11"
  expect tab.count(css(".ring.accepted")) == 2

  set_rest(tab, 25)
  tab.click("Change and withdraw")
  expect tab.count(css(".ring.accepted")) == 0
  expect tab.texts(css("aside h2")) == ["No ring works yet"]
  tab.click("Undo")
  expect tab.count(css(".ring.accepted")) == 2
}

test "pointing at a ring lights up just its cards and arrows" {
  tab = open_tab("/")
  tab.hover("Ring of 3: {three}")
  expect tab.texts(css(".offer:not(.dimmed) .owner"))
    == ["Chloe Tran", "Amara Okafor", "Ben Lindqvist"]
  expect tab.count(css(".arrow.lit")) == 3
  tab.hover("Undo")
  expect tab.count(css(".dimmed")) == 0
}

test "a double click accepts one ring, and not the next as well" {
  tab = open_tab("/")
  tab.double_click("Accept {three}")
  expect tab.count(css(".ring.accepted")) == 1
}

test "a suggested ring is only proposed once its last doctor agrees" {
  tab = open_tab("/")
  tab.click("Ring of 3: Farid Haddad, Amara Okafor and Hugo Moreau")
  expect tab.count(css(".arrow.lit")) == 2 and tab.count(css(".missing")) == 1
  tab.click("Farid Haddad agrees")
  expect tab.count(css(".arrow.lit")) == 3 and tab.count(css(".missing")) == 0
  tab.click("Accept all 3")
  expect tab.texts(css("aside hgroup"))
    == ["10 of 10 offers are traded Every offer has found a taker."]
}

test "a ring that leans on another is accepted with it, and withdrawn with it"
    with Clock = on_day_0() {
  tab = open_board(leaning_on_cy())
  expect tab.texts(css(".ring .note"))
    == ["To keep the rest rule, it's accepted together with the trade between Ann and Cy."]
  tab.click("Accept Ann and Bo")
  expect tab.count(css(".ring.accepted")) == 2
  tab.click("Withdraw Ann and Cy")
  expect tab.has_text(role(:dialog), "Ann and Bo")
  tab.click("Change and withdraw")
  expect tab.count(css(".ring.accepted")) == 0
}

test "two rings that would tire one doctor can't both be accepted" with Clock = on_day_0() {
  night = shift_on("Cy", 5, from: 20, to: 32)
  tab = open_board(
    board_of(
      [shift_on("Ann", 0), shift_on("Bo", 5), shift_on("Ann", 2), night],
      [(1, 2), (2, 1), (3, 4), (4, 3)],
    )
  )

  expect tab.texts(css("aside h2")) == ["2 of 4 offers can be traded"]
  tab.click("Accept Ann and Cy")
  expect tab.texts(css(".ring.blocked .note"))
    == ["Ann would have no rest between Tue 6 Jan Ward and Tue 6 Jan Ward."]
  expect tab.count(css(".ring button"), showing: "Accept") == 0
}

// The first 22 doctors would take each other's day shift, but each also has the night after it.
// That makes thousands of rings that can't work. The locums' ring of five and Ann and Bo's swap do.
fn crowded_board(has_working_rings: Bool) -> Board {
  shifts = List.filled_by(22, at => shift_on("Doctor {at}", 0))
    + List.filled_by(22, at => shift_on("Doctor {at}", 0, from: 20, to: 32))
    + List.filled_by(5, at => shift_on("Locum {at}", 4 + at))
    + [shift_on("Ann", 10), shift_on("Bo", 12)]
  var arrows = List.filled_by(22 * 22, at => (1 + at / 22, 1 + at % 22))
  if has_working_rings {
    arrows += List.filled_by(5, at => (45 + at, 45 + (at + 1) % 5)) + [(50, 51), (51, 50)]
  }

  var board = board_of(shifts, arrows)
  for night in 23..=44 { board.revise(:offer(ShiftId(night))) }
  board
}

const stopped_early = "There were too many combinations to try them all, so the search stopped early and may have missed some trades."

test "a search that stops early with nothing to propose says so" with Clock = on_day_0() {
  set_time_limit(2m)
  tab = open_board(crowded_board(false))
  expect tab.texts(css("aside h2")) == ["No ring found yet"]
  expect tab.is_visible(stopped_early)
}

test "a search that stops early says so beside its proposal, and after that's accepted"
    with Clock = on_day_0() {
  set_time_limit(2m)
  tab = open_board(crowded_board(true))
  expect tab.texts(css("aside h2")) == ["7 of 51 offers can be traded"]
  expect tab.is_visible(stopped_early)
  tab.click("Accept all 2")
  expect tab.texts(css("aside h2")) == ["7 of 51 offers are traded"]
  expect tab.is_visible(stopped_early)
}

test "a search that finishes doesn't say that it stopped" {
  expect not open_tab("/").is_visible(stopped_early)
}
