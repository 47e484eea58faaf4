import ./fixtures { arrow, board_of, long_ago, ring_of, shift_on }
import ./small_world { model_rings, model_schedule, small_board }

fn traded_board() -> Board {
  var board = board_of(
    [
      shift_on("Ann", 0), shift_on("Bo", 2), shift_on("Cy", 4), shift_on("Di", 6),
      shift_on("Ed", 8),
    ],
    [(1, 2), (2, 3), (3, 1), (4, 1), (4, 5)],
  )

  board.accept([ring_of([1, 2, 3])], long_ago)
  board
}

test "the schedule has the trades, and the roster stays as it was entered" {
  board = traded_board()
  expect schedule(board).values().map(shift => shift.doctor) == ["Cy", "Ann", "Bo", "Di", "Ed"]
  expect board.roster.owner(ShiftId(1)) == "Ann"
}

test "settling makes the trades the roster, and keeps the wishes that are still open" {
  next = settled(traded_board())
  expect next.roster.shifts == schedule(traded_board())
  expect next.accepted.is_empty()
  expect next.wishes.offers == Set.of([ShiftId(4), ShiftId(5)])
  expect next.wishes.arrows == Set.of([arrow(4, 5)])
}

type Step = accept(u8) | withdraw(u8) | erase(u8) | take_back(u8) | add_shift(u8) | set_rest(u8)

fn take_step(edit board: Board, step: Step) {
  rings = model_rings(board)
  if rings.is_empty() { return }
  match step {
    :accept(pick) => {
      ring = rings[pick % rings.size]
      is_allowed = model_schedule(board, board.accepted + [ring]) is not none
      board.accept([ring], long_ago) catch _ { expect not is_allowed }
    }
    :withdraw(pick) => board.withdraw(rings[pick % rings.size])
    :erase(pick) => board.revise(:erase(rings[pick % rings.size].arrow(0)))
    :take_back(pick) => board.revise(:take_back(rings[pick % rings.size].shifts[1]))
    :add_shift(pick) => board.revise(:add_shift(shift_on("Doctor {pick % 3}", pick / 3 % 6)))
    :set_rest(hours) => board.revise(:set_rest(hours % 30))
  }
}

test "after any steps, the schedule matches the model and nobody has more shifts" (
  seed: Int,
  steps: List<Step>,
) {
  set_time_limit(2m)
  var board = small_board(seed)
  for step in steps {
    take_step(edit board, step)
    after = schedule(board)
    expect model_schedule(board, board.accepted) == after
    for doctor in board.roster.doctors {
      expect after.count((_, shift) => shift.doctor == doctor)
        == board.roster.shifts_of(doctor).size
    }

    expect settled(board).roster.shifts == after
  }
}
