import ./board { Change }
import ./cancellation { cancellations }
import ./cancelled { cancelled_after }
import ./fixtures {
  arrow, board_of, in_february, in_march, long_ago, ring_of, three_offers, with_february,
}
import ./schedule { schedule, settled }
import ./shift { Shift, Time }

const tenth_of_february = in_february("", 10, from: 0).start.instant()

fn ids_left(board: Board) -> List<Int> { board.roster.shifts.keys().map(id => Int(id)) }

test "a shift that ends at midnight goes, and one that ends a minute later stays" {
  var board = with_february(three_offers())
  expect ids_left(cleared(board, [], tenth_of_february)) == [1, 2, 3, 7]
  late = Shift { ..board.roster.shifts[ShiftId(6)], end: Time { wall: tenth_of_february + 1 } }
  board.revise(:replace_shift(ShiftId(6), late))
  expect ids_left(cleared(board, [], tenth_of_february)) == [1, 2, 3, 6, 7]
}

test "a cleared shift takes its offer and its arrows, and leaves its doctor" {
  var board = with_february(three_offers())
  for change in [Change.offer(ShiftId(4)), :draw(arrow(4, 2)), :draw(arrow(3, 4))] {
    board.revise(change)
  }

  after = cleared(board, [], tenth_of_february)
  expect after.wishes == three_offers().wishes and after.roster.doctors.has("Di")
}

test "an accepted ring keeps its old shifts until it's written in" {
  bos = each(in_march("Bo", 16), in_february("Bo", 3))
  var board = board_of([in_february("Ann", 1), bos], [(1, 2), (2, 1)])
  board.accept([ring_of([1, 2])], long_ago)
  expect old_shifts(board, [], tenth_of_february)[ShiftId(1)] is :in_accepted_ring
  expect cleared(board, [], tenth_of_february) == board
  expect cleared(settled(board), [], tenth_of_february).roster.shifts.values()
    == if bos == in_march("Bo", 16) { [in_march("Ann", 16)] } else { [] }
}

test "a cancellation keeps the old shifts that it speaks of, so that it stays true" {
  shifts = [in_february("Ann", 1), in_march("Bo", 16), in_february("Ann", 5)]
  var board = board_of(shifts, [(1, 2), (2, 1)])
  var traded = copy board
  traded.accept([ring_of([1, 2])], long_ago)
  cancelled = cancelled_after([], traded, board)

  // Ann's Monday stays as it was, is entered again, gets new hours, or is Bo's and hers at those.
  longer = in_february("Ann", 1, to: 21)
  edits: List<(List<Change>, List<Int>)> = [
    ([], [1, 2]),
    ([:remove_shift(ShiftId(1)), :add_shift(shifts[0])], [2, 4]),
    ([:replace_shift(ShiftId(1), longer)], [1, 2]),
    ([:replace_shift(ShiftId(1), Shift { ..longer, doctor: "Bo" }), :add_shift(longer)], [1, 2, 4]),
  ]

  for (changes, left) in edits {
    before = board.revised(changes)
    after = cleared(before, cancelled, tenth_of_february)
    expect ids_left(after) == left
    expect cancellations(after, cancelled) == cancellations(before, cancelled)
    expect cancellations(after, cancelled)[0].text.contains("You work: Day, Mon 1 Feb")
    expect ids_left(cleared(after, [], tenth_of_february)) == [2]
  }
}
