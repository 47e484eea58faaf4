import ./board { Board }
import ./fixtures { board_of, long_ago, ring_of, shift_on }
import ./small_world { model_schedule, small_board }
import ./proposal { propose }

fn left_at_13_hours(take board: Board, rings: [Ring]) -> List<Ring> {
  board.accept(rings, long_ago)
  board.revise(:set_rest(13))
  board.accepted
}

// At 13 hours, Bo can't have the 8th next to his 9th, and Ann can't have both the 13th and the
// 14th.
test "a ring isn't withdrawn for clashing with one that has to go anyway" {
  board = board_of(
    [
      shift_on("Ann", 8), shift_on("Bo", 13), shift_on("Ann", 18), shift_on("Cy", 14),
      shift_on("Bo", 9),
    ],
    [(1, 2), (2, 1), (3, 4), (4, 3)],
  )

  (spoiled, fine) = (ring_of([1, 2]), ring_of([3, 4]))
  expect left_at_13_hours(board, [spoiled, fine]) == [fine]
  expect left_at_13_hours(board, [fine, spoiled]) == [fine]
}

// As above, but Ann also has the night after the 14th, which she trades for the night after the
// 18th. Neither of those two rings works without the other.
test "two rings that rely on each other both stay, in their order" {
  board = board_of(
    [
      shift_on("Ann", 8), shift_on("Bo", 13), shift_on("Ann", 18), shift_on("Cy", 14),
      shift_on("Ann", 14, from: 20, to: 32), shift_on("Di", 18, from: 20, to: 32),
      shift_on("Bo", 9), shift_on("Ed", 1), shift_on("Flo", 2),
    ],
    [(1, 2), (2, 1), (3, 4), (4, 3), (5, 6), (6, 5), (8, 9), (9, 8)],
  )

  fine = [ring_of([5, 6]), ring_of([8, 9]), ring_of([3, 4])]
  expect left_at_13_hours(board, [ring_of([1, 2])] + fine) == fine
}

test "of two rings that only clash with each other, the one that was accepted first stays" {
  board = board_of(
    [shift_on("Ann", 8), shift_on("Bo", 13), shift_on("Ann", 18), shift_on("Cy", 14)],
    [(1, 2), (2, 1), (3, 4), (4, 3)],
  )

  (one, other) = (ring_of([1, 2]), ring_of([3, 4]))
  expect left_at_13_hours(board, [one, other]) == [one]
  expect left_at_13_hours(board, [other, one]) == [other]
}

// Ann's two new shifts are 12 hours apart, and so are Bo's.
test "the first ring stays even if two later ones could have stayed in its place" {
  board = board_of(
    [
      shift_on("Ann", 8), shift_on("Bo", 13), shift_on("Ann", 18), shift_on("Cy", 14),
      shift_on("Bo", 22), shift_on("Di", 9),
    ],
    [(1, 2), (2, 1), (3, 4), (4, 3), (5, 6), (6, 5)],
  )

  (first, later) = (ring_of([1, 2]), [ring_of([3, 4]), ring_of([5, 6])])
  expect left_at_13_hours(board, [first] + later) == [first]
  expect left_at_13_hours(board, later + [first]) == later
}

test "as the rest rule tightens, the model finds no withdrawn rings that could have stayed" {
  for seed in 0..200 {
    var board = small_board(seed)
    board.revise(:set_rest(0))
    board.accept(propose(board, long_ago).rings, long_ago)
    for hours in [11, 24, 48] {
      var next = copy board
      next.revise(:set_rest(hours))
      lost = board.accepted.filter(ring => not next.accepted.has(ring))
      expect next.accepted == board.accepted.filter(ring => not lost.has(ring))
      for choice in 1..(1 << lost.size) {
        var rings = copy next.accepted
        for at, ring in lost {
          if ((choice >> at) & 1) == 1 { rings.push(ring) }
        }

        expect model_schedule(next, rings) is none
      }
    }
  }
}
