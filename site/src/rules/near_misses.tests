import ./fixtures { arrow, board_of, long_ago, ring_of, shift_on }
import ./proposal { propose }
import ./small_world { early_start, small_board, small_limited_board }

test "the longest open chain is suggested, with the arrow that would close it" {
  board = board_of([shift_on("Ann", 0), shift_on("Bo", 2), shift_on("Cy", 4)], [(2, 3), (3, 1)])
  expect near_misses(board, [], long_ago)
    == [NearMiss { ring: ring_of([1, 2, 3]), missing: arrow(1, 2) }]
}

test "drawing a suggested arrow makes a ring that can be accepted with the proposal" (seed: Int) {
  board = each(small_board(seed), small_limited_board(seed))
  proposed = propose(board, long_ago).rings
  for miss in near_misses(board, proposed, long_ago) {
    var agreed = copy board
    expect agreed.accept(proposed + [miss.ring], long_ago) fails :not_agreed
    agreed.revise(:draw(miss.missing))
    agreed.accept(proposed + [miss.ring], long_ago)
  }
}

test "no ring is suggested that it's too late to accept" (seed: Int, pick: u8) {
  board = small_board(seed)
  now = early_start(board, pick)
  for miss in near_misses(board, [], now) {
    var agreed = copy board
    agreed.revise(:draw(miss.missing))
    agreed.accept([miss.ring], now)
  }
}
