// The page at the size of a large department.
import random
import test_tabs { css }
import ./page_steps { open_board, saved_document, set_limits, set_rest }
import ./rules/board { Board }
import ./rules/fixtures { board_of, limited, shift_on }
import ./rules/limits { Limits, LongShift }

with test_tabs

// Thirty doctors share four shifts a day, and offer the first sixty.
fn half_a_year() -> Board {
  var rng = random.new(1)
  shifts = List.filled_by(720, at => shift_on("Doctor {at * 7 % 30}", 20_880 + at / 4))
  arrows = List.filled_by(360, at => (1 + at / 6, 1 + rng.below(60)))
  board_of(shifts, arrows)
}

test "half a year of a large department, with sixty offers, still works" {
  set_time_limit(3m)
  tab = open_board(half_a_year())
  expect tab.count(css(".offer")) == 60
  proposed = tab.count(css(".offer.proposed"))
  expect proposed >= 55
  tab.click(css("button", showing: "Accept all"))
  expect tab.count(css(".offer.accepted")) == proposed
  tab.click("Messages")
  expect tab.count(css("article")) == 30

  // Few trades leave a week between shifts, so this withdraws most of the rings at once.
  set_rest(tab, 168)
  tab.click("Change and withdraw")
  document = saved_document(tab)
  expect document.cancelled.size == proposed - document.board.accepted.sum(ring => ring.size())
  expect tab.count(css("article.cancellation")) >= 25
}

test "a large department works with every limit on, and as one gets stricter" {
  set_time_limit(3m)
  limits = Limits {
    week_hours: 36,
    long_shift: LongShift { hours: 12, rest_hours: 24 },
    in_a_row: 2,
  }

  tab = open_board(limited(half_a_year(), limits))
  proposed = tab.count(css(".offer.proposed"))
  expect proposed >= 50
  tab.click(css("button", showing: "Accept all"))
  set_limits(tab, [("Hours in seven days", "12")])
  tab.click("Change and withdraw")
  document = saved_document(tab)
  expect document.cancelled.size == proposed - document.board.accepted.sum(ring => ring.size())
  expect document.cancelled.size >= 40
}
