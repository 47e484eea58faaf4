// What the page does with shifts that have begun.
import test_tabs { css, wait }
import ./rules/fixtures { board_of, in_march, three_offers, with_di }
import ./saved_boards { open_board }

with test_tabs

// From 09:00 on 1 March to 07:59 on the 13th.
const until_a_minute_before = 12 * 24h - 61m

test "a shift that's been worked isn't traded, and doesn't stand in the way of a swap" {
  // Bo's is on Tuesday 16 February.
  shifts = [in_march("Ann", 13), in_march("Bo", -12), in_march("Cy", 18)]
  tab = open_board(with_di(board_of(shifts, [(1, 2), (2, 3), (3, 1)])))
  expect tab.texts(css(".ring.proposed .doctor")) == ["Ann", "Di"]
  expect tab.count(css(".offer")) == 4
  expect tab.texts(css(".offer:has(.begun) .owner")) == ["Bo"]
  expect tab.texts(css(".begun")) == ["Begun"]
  expect tab.texts(css(".ring .note")) == ["Bo's Tue 16 Feb Day has already begun."]
  expect tab.is_visible("Accept Ann and Di") and not tab.is_visible("Accept Ann, Bo and Cy")
}

test "a page that's left open stops offering a ring in the minute that its shift starts" {
  wait(until_a_minute_before)
  tab = open_board(three_offers())
  wait(58s)
  expect tab.is_visible("Accept Ann, Bo and Cy") and tab.count(css(".begun")) == 0
  wait(2s)
  expect not tab.is_visible("Accept Ann, Bo and Cy")
  expect tab.texts(css(".offer:has(.begun) .owner")) == ["Ann"]
}
