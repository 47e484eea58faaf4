import ./board { Board }
import ./fixtures { board_of, ring_of, shift_on }
import ./small_world { model_rings, small_board }

fn rings_on(board: Board) -> Found { find_rings(board.roster, board.wishes.arrows.keys()) }

// Each doctor would take only the next one's shift.
fn circle_of(size: Int) -> Board {
  shifts = List.filled_by(size, at => shift_on("Doctor {at}", at))
  board_of(shifts, List.filled_by(size, at => (at + 1, (at + 1) % size + 1)))
}

test "rings of two to five are found, and six is too many" {
  expect rings_on(circle_of(2)).rings == [ring_of([1, 2])]
  expect rings_on(circle_of(3)).rings == [ring_of([1, 2, 3])]
  expect rings_on(circle_of(5)).rings == [ring_of([1, 2, 3, 4, 5])]
  expect rings_on(circle_of(6)) == Found { rings: [], is_complete: true }
}

test "it finds the same rings as trying everything, smallest first" (seed: Int) {
  board = small_board(seed)
  (found, expected) = (rings_on(board), model_rings(board))
  expect found.is_complete
  expect found.rings.map(ring => ring.size()) == expected.map(ring => ring.size())
  expect expected.all(ring => found.rings.has(ring))
}

test "it says when it has stopped early" {
  board = board_of(
    [shift_on("Ann", 0), shift_on("Bo", 1), shift_on("Cy", 2)],
    [(1, 2), (2, 3), (3, 1), (3, 2)],
  )

  found = find_rings(board.roster, board.wishes.arrows.keys(), ring_limit: 1)
  expect found == Found { rings: [ring_of([2, 3])], is_complete: false }
}
