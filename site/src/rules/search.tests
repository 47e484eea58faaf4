import ./board { Board }
import ./fixtures { arrow, board_of, ring_of, roster_of, shift_on }
import ./small_world { model_rings, small_board }

fn rings_on(board: Board) -> Found { find_rings(board.roster, board.wishes.arrows.keys()) }

// Each doctor would take only the next one's shift.
fn circle_of(size: Int) -> Board {
  shifts = List.filled_by(size, at => shift_on("Doctor {at}", at))
  board_of(shifts, List.filled_by(size, at => (at + 1, (at + 1) % size + 1)))
}

test "rings of two to five are found, and six is too many" {
  expect rings_on(circle_of(2)).rings == [ring_of([1, 2])]
  expect rings_on(circle_of(3)).rings == [ring_of([1, 2, 3])]
  expect rings_on(circle_of(5)).rings == [ring_of([1, 2, 3, 4, 5])]
  expect rings_on(circle_of(6)) == Found { rings: [], is_complete: true }
}

test "it finds the same rings as trying everything, smallest first" (seed: Int) {
  board = small_board(seed)
  (found, expected) = (rings_on(board), model_rings(board))
  expect found.is_complete
  expect found.rings.map(ring => ring.size()) == expected.map(ring => ring.size())
  expect expected.all(ring => found.rings.has(ring))
}

test "it says when it has stopped early" {
  board = board_of(
    [shift_on("Ann", 0), shift_on("Bo", 1), shift_on("Cy", 2)],
    [(1, 2), (2, 3), (3, 1), (3, 2)],
  )

  found = find_rings(board.roster, board.wishes.arrows.keys(), ring_limit: 1)
  expect found == Found { rings: [ring_of([2, 3])], is_complete: false }
}

test "a list that lacks a ring never passes for complete" (seed: Int) {
  board = small_board(seed)
  count = model_rings(board).size
  for limit in 0..=count + 1 {
    found = find_rings(board.roster, board.wishes.arrows.keys(), ring_limit: limit)
    expect found.rings.size == min(limit, count)
    expect found.rings.size == count or not found.is_complete
  }
}

// Each of five groups of 30 shifts points at the next, but the first and last are one doctor's.
test "it says when it has run out of steps before finding any ring" {
  shifts = List.filled_by(150, at => shift_on("Doctor {at / 30 % 4}", at))
  arrows = List.filled_by(150 * 30, at => arrow(1 + at / 30, 1 + (at / 900 + 1) % 5 * 30 + at % 30))
  expect find_rings(roster_of(shifts), arrows) == Found { rings: [], is_complete: false }
}
