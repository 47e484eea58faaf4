import json
import ./fixtures { arrow, board_of, long_ago, days_in_march, ring_of, shift_on, three_offers_and }
import ./small_world { small_traded_board }

// Ann can only take Bo's day 5 if she also trades away her night that follows it. Di and Ed's swap
// has nothing to do with either.
fn leaning_board() -> Board {
  board_of(
    [
      shift_on("Ann", 0),
      shift_on("Bo", 5),
      shift_on("Ann", 5, from: 20, to: 32),
      shift_on("Cy", 9),
      shift_on("Di", 1),
      shift_on("Ed", 2),
    ],
    [(1, 2), (2, 1), (3, 4), (4, 3), (5, 6), (6, 5)],
  )
}

const leaning = Ring { shifts: [ShiftId(1), ShiftId(2)] }
const support = Ring { shifts: [ShiftId(3), ShiftId(4)] }
const separate = Ring { shifts: [ShiftId(5), ShiftId(6)] }

fn all_accepted() -> Board {
  var board = leaning_board()
  board.accept([leaning, support, separate], long_ago)
  board
}

test "a ring that leans on another is only accepted with it, or after it" {
  var board = leaning_board()
  expect board.accept([leaning], long_ago) fails :too_little_rest(_)
  board.accept([support], long_ago)
  board.accept([leaning], long_ago)
  expect board.accept([leaning], long_ago) fails :shift_used_twice
  expect board.accept([ring_of([5, 1])], long_ago) fails :not_agreed
  expect board.accepted == [support, leaning]
}

test "withdrawing a ring takes the one that leaned on it too" {
  var board = all_accepted()
  board.withdraw(support)
  expect board.accepted == [separate]
}

fn left_after(change: Change) -> List<Ring> {
  var board = all_accepted()
  board.revise(change)
  board.accepted
}

test "a change withdraws just the rings that it spoils" {
  expect left_after(:erase(arrow(6, 5))) == [leaning, support]
  expect left_after(:take_back(ShiftId(4))) == [separate]
  expect left_after(:remove_shift(ShiftId(1))) == [support, separate]
  expect left_after(:add_shift(shift_on("Di", 2, from: 22, to: 30))) == [leaning, support]
  expect left_after(:set_rest(85)) == [support, separate]
  expect left_after(:set_rest(84)) == [leaning, support, separate]
  expect left_after(:rename_doctor("Ann", "Anna")) == [leaning, support, separate]
}

test "a shift that's changed loses its arrows, and one that's saved as it was keeps them" {
  var board = all_accepted()
  board.revise(:replace_shift(ShiftId(5), shift_on("Di", 1)))
  expect board == all_accepted()
  board.revise(:replace_shift(ShiftId(5), shift_on("Di", 1, to: 21)))
  expect board.accepted == [leaning, support]
  expect board.wishes.arrows.size == 4 and board.wishes.offers.has(ShiftId(5))
}

test "no arrow joins two of one doctor's shifts" {
  var board = leaning_board()
  board.revise(:draw(arrow(1, 3)))
  expect board == leaning_board()
}

test "a saved board reads back, unless it was edited to break a rule" {
  saved = json.encode(all_accepted())
  expect json.try_decode<Board>(saved) == all_accepted()
  expect json.try_decode<Board>(saved.replace(`{"shifts":[3,4]},`, "")) is none
}

test "no sound board is refused when it's read back" (seed: Int) {
  board = small_traded_board(seed)
  expect json.try_decode<Board>(json.encode(board)) == board
}

test "a saved board keeps its limits, and is refused if a trade breaks one" {
  var board = three_offers_and(days_in_march("Ann", [17, 19]), Limits { week_hours: 36 })
  board.accept([ring_of([1, 2, 3])], long_ago)
  saved = json.encode(board)
  expect json.try_decode<Board>(saved) == board
  expect json.try_decode<Board>(saved.replace(`"week_hours":36`, `"week_hours":35`)) is none
  expect json.try_decode<Board>(saved.replace(`"week_hours":36`, `"week_hours":169`)) is none
}
