// What the page does with shifts that have begun.
import clock { FakeClock }
import test_tabs { css, wait }
import ./page_steps { clock_at, open_board, saved_document, set_rest, write_in }
import ./rules/fixtures { board_of, in_march, three_offers, three_traded, with_di }
import ./rules/small_world {
  early_start, model_has_begun, model_most, model_rings_to_come, small_board,
}

with test_tabs

test "a shift that's been worked isn't traded, and doesn't stand in the way of a swap" {
  // Bo's is on Tuesday 16 February.
  shifts = [in_march("Ann", 13), in_march("Bo", -12), in_march("Cy", 18)]
  tab = open_board(with_di(board_of(shifts, [(1, 2), (2, 3), (3, 1)])))
  expect tab.texts(css(".ring.proposed .doctor")) == ["Ann", "Di"]
  expect tab.count(css(".offer")) == 4
  expect tab.texts(css(".offer:has(.begun) .owner")) == ["Bo"]
  expect tab.texts(css(".begun")) == ["Begun"]
  expect tab.texts(css(".ring .note")) == ["Bo's Tue 16 Feb Day has already begun."]
  expect tab.is_visible("Accept Ann and Di") and not tab.is_visible("Accept Ann, Bo and Cy")
  tab.click("Ann, Sat 13 Mar Day")
  expect tab.count(css("aside label"), showing: "It has already begun.") == 1
}

test "a page that's left open stops offering a ring in the minute that its shift starts"
    with Clock = clock_at(13, 7, 59) {
  tab = open_board(three_offers())
  wait(58s)
  expect tab.is_visible("Accept Ann, Bo and Cy") and tab.count(css(".begun")) == 0
  wait(2s)
  expect not tab.is_visible("Accept Ann, Bo and Cy")
  expect tab.texts(css(".offer:has(.begun) .owner")) == ["Ann"]
}

test "whatever the time, just the offers that are still to come are traded, as many as can be"
    with Clock = FakeClock.new() {
  set_time_limit(3m)
  seed = each(0..6)
  board = small_board(seed)
  now = early_start(board, seed) - each(0, 1)
  Clock.ms = now * 60_000
  tab = open_board(board)
  most = model_most(board, [], model_rings_to_come(board, now))
  expect tab.count(css(".offer.proposed")) == most

  // Take all that the page has to offer, including what it suggests.
  for label in ["Proposed rings", "One arrow away", "Proposed rings"] {
    first = css("[aria-label='{label}'] .ring:first-of-type button.small")
    while tab.count(first) > 0 {
      wait(1s)
      tab.click(first)
    }
  }

  accepted = saved_document(tab).board.accepted.flat_map(ring => ring.shifts)
  expect accepted.size >= most and not accepted.any(id => model_has_begun(board, id, now))
  expect tab.count(css(".begun"))
    == board.wishes.offers.count(id => model_has_begun(board, id, now))
}

test "a ring that was accepted in time stays, with its messages, and can be written in"
    with Clock = clock_at(14, 9, 0) {
  tab = open_board(three_traded())
  expect tab.count(css(".ring.accepted")) == 1 and tab.count(css(".begun")) == 1
  set_rest(tab, 12)
  tab.click("See the messages")
  expect tab.texts(css("article h3")) == ["Ann", "Bo", "Cy"]
  write_in(tab)
  expect saved_document(tab).board.roster.shifts.values().has(in_march("Cy", 13))
}
