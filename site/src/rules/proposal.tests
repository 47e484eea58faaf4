import random
import ./fixtures { board_of, busy_month, limited, long_ago, ring_of, shift_on }
import ./limits { Limits }
import ./model_limits { some_limits }
import ./small_world {
  early_start, model_most, model_rings, model_rings_to_come, model_schedule, small_board,
  small_limited_board,
}

// Ann and Bo can swap, but each is also the only way to close a ring of three.
fn greedy_trap() -> Board {
  board_of(List.filled_by(6, at => shift_on("Doctor {at}", at * 2)), [
    (1, 2), (2, 1), (1, 3), (3, 4), (4, 1), (2, 5), (5, 6), (6, 2),
  ])
}

test "a direct swap is passed over if that lets more shifts be traded" {
  expect propose(greedy_trap(), long_ago)
    == Proposal { rings: [ring_of([1, 3, 4]), ring_of([2, 5, 6])], is_best: true }
}

test "two direct swaps are preferred to a ring of the same four shifts" {
  board = board_of(List.filled_by(4, at => shift_on("Doctor {at}", at * 2)), [
    (1, 2), (2, 3), (3, 4), (4, 1), (2, 1), (4, 3),
  ])

  expect propose(board, long_ago).rings == [ring_of([1, 2]), ring_of([3, 4])]
}

test "a search that runs out of time adds to its best so far, and says that it stopped" {
  expect propose(greedy_trap(), long_ago, work_limit: 1)
    == Proposal { rings: [ring_of([1, 3, 4]), ring_of([2, 5, 6])], is_best: false }
}

test "rings that each break the rest rule alone are proposed if they work together" {
  // Ann's day 0 runs into the night that she'd get for day 5, and her day 5 into the other.
  board = board_of(
    [
      shift_on("Ann", 0), shift_on("Bo", 5, from: 20, to: 32),
      shift_on("Ann", 5), shift_on("Cy", 0, from: 20, to: 32),
    ],
    [(1, 2), (2, 1), (3, 4), (4, 3)],
  )

  rings = propose(board, long_ago).rings
  expect rings == [ring_of([1, 2]), ring_of([3, 4])]
  expect supports_of(board, rings, rings[0]) == [rings[1]]
}

test "no choice of rings trades more shifts than the proposal" (seed: Int, accepted: u8?) {
  var board = small_board(seed)
  rings = model_rings(board)
  if accepted is some(pick) and not rings.is_empty() {
    board.accept([rings[pick % rings.size]], long_ago) catch _ {}
  }

  proposal = propose(board, long_ago)
  together = board.accepted + proposal.rings
  expect proposal.is_best and model_schedule(board, together) is not none
  expect shift_count(together) == model_most(board, board.accepted, rings)
  for ring in proposal.rings {
    with_supports = board.accepted + supports_of(board, proposal.rings, ring) + [ring]
    expect model_schedule(board, with_supports) is not none
  }
}

test "a proposal that falls short never passes for the best, wherever the search stops" (
  seed: Int,
) {
  board = small_board(seed)
  most = model_most(board, [], model_rings(board))
  for work_limit in [0, 1, 2, 3, 5, 8, 13, 21, 34, 55] {
    proposal = propose(board, long_ago, work_limit: work_limit)
    expect model_schedule(board, proposal.rings) is not none
    expect shift_count(proposal.rings) == most or not proposal.is_best
  }
}

// The 22 make too many small rings to list, but are easy to pair off. The ring of five comes later.
test "the best choice among only some of the rings doesn't pass for the best" {
  shifts = List.filled_by(27, at => shift_on("Doctor {at}", at))
  arrows = List.filled_by(22 * 22, at => (1 + at / 22, 1 + at % 22))
    + List.filled_by(5, at => (23 + at, 23 + (at + 1) % 5))
  proposal = propose(board_of(shifts, arrows), long_ago)
  expect shift_count(proposal.rings) == 27 and not proposal.is_best
}

test "a crowded canvas still gets a proposal that trades every shift" {
  shifts = List.filled_by(40, at => shift_on("Doctor {at % 20}", at))
  arrows = List.filled_by(40 * 12, at => (at / 12 + 1, (at / 12 + at % 12 * 3 + 1) % 40 + 1))
  expect shift_count(propose(board_of(shifts, arrows), long_ago).rings) == 40
}

// Each of the 22 would have to trade away a night that nobody wants, so none of their rings works.
test "a ring of five is proposed even behind thousands of rings that can't work" {
  shifts = List.filled_by(22, at => shift_on("Doctor {at}", 0))
    + List.filled_by(22, at => shift_on("Doctor {at}", 0, from: 20, to: 32))
    + List.filled_by(5, at => shift_on("Locum {at}", 4 + at))
  arrows = List.filled_by(22 * 22, at => (1 + at / 22, 1 + at % 22))
    + List.filled_by(22, at => (23 + at, 45))
    + List.filled_by(5, at => (45 + at, 45 + (at + 1) % 5))
  expect propose(board_of(shifts, arrows), long_ago).rings == [ring_of([45, 46, 47, 48, 49])]
}

// The rings that could still be accepted, one at a time, after the whole proposal.
fn model_left_out(board: Board, proposal: Proposal) -> List<Ring> {
  planned = board.accepted + proposal.rings
  model_rings(board).filter(ring => model_schedule(board, copy planned + [copy ring]) is not none)
}

test "wherever the search stops, no ring that works beside the proposal is left out" (seed: Int) {
  board = small_board(seed)
  for work_limit in [0, 1, 2, 3, 5, 8, 13, 21, 34, 55] {
    expect model_left_out(board, propose(board, long_ago, work_limit: work_limit)) == []
  }
}

// Eight doctors offer all of a fortnight's shifts, and the rule makes most rings rely on others.
test "nor is one left out when a strict rule uses up the search" {
  set_time_limit(2m)
  var rng = random.new(each(0..6))
  shifts =
    List.filled_by(28, at => shift_on("Doctor {rng.below(8)}", 0, from: at * 12, to: at * 12 + 12))
  arrows = List.filled_by(28 * 8, at => (1 + at / 8, 1 + rng.below(28)))
  board = board_of(shifts, arrows, rest_hours: 48)
  proposal = propose(board, long_ago)
  expect model_left_out(board, proposal) == []
  for ring in proposal.rings {
    with_supports = supports_of(board, proposal.rings, ring) + [ring]
    expect model_schedule(board, with_supports) is not none
  }
}

test "once shifts have begun, the proposal is the best among the other rings" (
  seed: Int,
  pick: u8,
) {
  board = small_board(seed)
  now = early_start(board, pick / 2) - pick % 2
  rings = model_rings_to_come(board, now)
  expect shift_count(propose(board, now).rings) == model_most(board, [], rings)
  expect propose(board, now, work_limit: 1).rings.all(ring => rings.has(ring))
}

// Ann can only take Bo's day 5 if she trades away the night before it, for Cy's day 9.
test "a shift that has begun still counts for rest, and can't be traded to make room" {
  night = shift_on("Ann", 4, from: 20, to: 32)
  board = board_of(
    [shift_on("Ann", 7), shift_on("Bo", 5), night, shift_on("Cy", 9)],
    [(1, 2), (2, 1), (3, 4), (4, 3)],
  )

  expect propose(board, night.start.instant() - 1).rings.size == 2
  expect propose(board, night.start.instant()).rings == []
}

test "no choice of rings within the limits trades more shifts than the proposal" (
  seed: Int,
  accepted: u8?,
) {
  set_time_limit(2m)
  var board = small_limited_board(seed)
  rings = model_rings(board)
  if accepted is some(pick) and not rings.is_empty() {
    board.accept([rings[pick % rings.size]], long_ago) catch _ {}
  }

  proposal = propose(board, long_ago)
  together = board.accepted + proposal.rings
  expect proposal.is_best and model_schedule(board, together) is not none
  expect shift_count(together) == model_most(board, board.accepted, rings)
  for work_limit in [0, 3, 13] {
    expect model_left_out(board, propose(board, long_ago, work_limit: work_limit)) == []
  }
}

// Here each doctor has several offers, so rings often make room for each other.
test "in a busy month the proposal is the best, and a ring takes along just what it needs" {
  set_time_limit(3m)
  var relying = 0
  for seed in 0..80 {
    limits = if seed % 2 == 0 { Limits { week_hours: 36 } } else { some_limits(seed) }
    board = limited(busy_month(seed, 3), limits)
    proposed = propose(board, long_ago).rings
    if model_rings(board).size <= 20 {
      expect shift_count(proposed) == model_most(board, [], model_rings(board))
    }

    for ring in proposed {
      supports = supports_of(board, proposed, ring)
      expect model_schedule(board, supports + [ring]) is not none
      for left_out in supports {
        expect model_most(board, [copy ring], supports.filter(other => other != left_out)) == -1
      }

      relying += Int(not supports.is_empty())
    }
  }

  expect relying >= 10
}
