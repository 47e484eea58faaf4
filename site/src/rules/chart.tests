import ./fixtures { board_of, long_ago, ring_of, shift_on }
import ./small_world { model_rest, small_board }

test "a traded shift is marked in both doctors' rows" {
  var board = board_of(
    [shift_on("Ann", 0), shift_on("Bo", 2), shift_on("Bo", 0, from: 0, to: 1)],
    [(1, 2), (2, 1)],
    rest_hours: 0,
  )
  board.accept([ring_of([1, 2])], long_ago)
  (cells, first_day) = (marks_by_cell(board), time.Date.from_day_number(0))
  expect cells[("Ann", first_day)].map(mark => mark.standing) == [:given]
  expect cells[("Bo", first_day)].map(mark => mark.standing) == [:kept, :received]
}

test "short rests are found even behind a long shift, and only within one doctor's" {
  (long, inside, after) = (shift_on("Ann", 0, to: 72), shift_on("Ann", 1), shift_on("Ann", 3))
  board = board_of([after, shift_on("Bo", 0), inside, long], [])
  expect short_rests(board) == [(long, inside), (long, after)]
}

test "every short rest is listed once, and nothing else is" (seed: Int) {
  board = small_board(seed)
  (shifts, listed) = (board.roster.shifts.values(), short_rests(board))
  for at, a in shifts {
    for b in shifts[at + 1..] {
      is_short = a.doctor == b.doctor and model_rest(a, b) < board.roster.rest_hours * 60
      expect listed.count(pair => pair == (a, b) or pair == (b, a)) == Int(is_short)
    }
  }
}

test "a shift that comes back from a withdrawn ring is listed if it clashes with a newer one" {
  var board = board_of([shift_on("Ann", 0), shift_on("Bo", 5)], [(1, 2), (2, 1)])
  board.accept([ring_of([1, 2])], long_ago)
  board.revise(:add_shift(shift_on("Ann", 0, from: 10)))
  expect short_rests(board) == []
  board.withdraw(ring_of([1, 2]))
  expect short_rests(board) == [(shift_on("Ann", 0), shift_on("Ann", 0, from: 10))]
}
