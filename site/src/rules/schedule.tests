import ./fixtures { arrow, board_of, ring_of, shift_on }

fn traded_board() -> Board {
  var board = board_of(
    [
      shift_on("Ann", 0), shift_on("Bo", 2), shift_on("Cy", 4), shift_on("Di", 6),
      shift_on("Ed", 8),
    ],
    [(1, 2), (2, 3), (3, 1), (4, 1), (4, 5)],
  )

  board.accept([ring_of([1, 2, 3])])
  board
}

test "the schedule has the trades, and the roster stays as it was entered" {
  board = traded_board()
  expect schedule(board).values().map(shift => shift.doctor) == ["Cy", "Ann", "Bo", "Di", "Ed"]
  expect board.roster.owner(ShiftId(1)) == "Ann"
}

test "settling makes the trades the roster, and keeps the wishes that are still open" {
  next = settled(traded_board())
  expect next.roster.shifts == schedule(traded_board())
  expect next.accepted.is_empty()
  expect next.wishes.offers == Set.of([ShiftId(4), ShiftId(5)])
  expect next.wishes.arrows == Set.of([arrow(4, 5)])
}
