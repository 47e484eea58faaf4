import random
import ./board { Board }
import ./fixtures { board_of, busy_month, limited, long_ago, ring_of, shift_on }
import ./limits { Limits }
import ./model_limits { some_limits }
import ./small_world { model_schedule, small_board }
import ./proposal { propose }

fn left_at_13_hours(take board: Board, rings: [Ring]) -> List<Ring> {
  board.accept(rings, long_ago)
  board.revise(:set_rest(13))
  board.accepted
}

// At 13 hours, Bo can't have the 8th next to his 9th, and Ann can't have both the 13th and the
// 14th.
test "a ring isn't withdrawn for clashing with one that has to go anyway" {
  board = board_of(
    [
      shift_on("Ann", 8), shift_on("Bo", 13), shift_on("Ann", 18), shift_on("Cy", 14),
      shift_on("Bo", 9),
    ],
    [(1, 2), (2, 1), (3, 4), (4, 3)],
  )

  (spoiled, fine) = (ring_of([1, 2]), ring_of([3, 4]))
  expect left_at_13_hours(board, [spoiled, fine]) == [fine]
  expect left_at_13_hours(board, [fine, spoiled]) == [fine]
}

// As above, but Ann also has the night after the 14th, which she trades for the night after the
// 18th. Neither of those two rings works without the other.
test "two rings that rely on each other both stay, in their order" {
  board = board_of(
    [
      shift_on("Ann", 8), shift_on("Bo", 13), shift_on("Ann", 18), shift_on("Cy", 14),
      shift_on("Ann", 14, from: 20, to: 32), shift_on("Di", 18, from: 20, to: 32),
      shift_on("Bo", 9), shift_on("Ed", 1), shift_on("Flo", 2),
    ],
    [(1, 2), (2, 1), (3, 4), (4, 3), (5, 6), (6, 5), (8, 9), (9, 8)],
  )

  fine = [ring_of([5, 6]), ring_of([8, 9]), ring_of([3, 4])]
  expect left_at_13_hours(board, [ring_of([1, 2])] + fine) == fine
}

test "of two rings that only clash with each other, the one that was accepted first stays" {
  board = board_of(
    [shift_on("Ann", 8), shift_on("Bo", 13), shift_on("Ann", 18), shift_on("Cy", 14)],
    [(1, 2), (2, 1), (3, 4), (4, 3)],
  )

  (one, other) = (ring_of([1, 2]), ring_of([3, 4]))
  expect left_at_13_hours(board, [one, other]) == [one]
  expect left_at_13_hours(board, [other, one]) == [other]
}

// Ann's two new shifts are 12 hours apart, and so are Bo's.
test "the first ring stays even if two later ones could have stayed in its place" {
  board = board_of(
    [
      shift_on("Ann", 8), shift_on("Bo", 13), shift_on("Ann", 18), shift_on("Cy", 14),
      shift_on("Bo", 22), shift_on("Di", 9),
    ],
    [(1, 2), (2, 1), (3, 4), (4, 3), (5, 6), (6, 5)],
  )

  (first, later) = (ring_of([1, 2]), [ring_of([3, 4]), ring_of([5, 6])])
  expect left_at_13_hours(board, [first] + later) == [first]
  expect left_at_13_hours(board, later + [first]) == later
}

test "as the rest rule tightens, the model finds no withdrawn rings that could have stayed" {
  for seed in 0..200 {
    var board = small_board(seed)
    board.revise(:set_rest(0))
    board.accept(propose(board, long_ago).rings, long_ago)
    for hours in [11, 24, 48] {
      var next = copy board
      next.revise(:set_rest(hours))
      lost = board.accepted.filter(ring => not next.accepted.has(ring))
      expect next.accepted == board.accepted.filter(ring => not lost.has(ring))
      for choice in 1..(1 << lost.size) {
        var rings = copy next.accepted
        for at, ring in lost {
          if ((choice >> at) & 1) == 1 { rings.push(ring) }
        }

        expect model_schedule(next, rings) is none
      }
    }
  }
}

// The first ring needs the last to take away Ann's night. At 13 hours, she can't have both the last
// ring's day 9 and the second's day 10.
test "a later ring only outlasts a clash for the sake of an earlier one if a limit is on" {
  board = board_of(
    [
      shift_on("Ann", 0), shift_on("Bo", 5), shift_on("Ann", 20), shift_on("Di", 10),
      shift_on("Ann", 5, from: 20, to: 32), shift_on("Cy", 9),
    ],
    [(1, 2), (2, 1), (3, 4), (4, 3), (5, 6), (6, 5)],
  )

  (first, second, last) = (ring_of([1, 2]), ring_of([3, 4]), ring_of([5, 6]))
  expect left_at_13_hours(board, [first, second, last]) == [second]
  expect left_at_13_hours(limited(board, Limits { week_hours: 168 }), [first, second, last])
    == [first, last]
}

fn left_within(limits: Limits, take board: Board, rings: [Ring]) -> List<Ring> {
  board.accept(rings, long_ago)
  limited(board, limits).accepted
}

// Ann's day 20 makes 36 hours with her 21st and 22nd, unless she trades either away. The ring for
// the 21st has to go, since it would give Cy 36 hours.
test "a ring stays if any of the rings that could make room for it does" {
  board = board_of(
    [
      shift_on("Ann", 0), shift_on("Bo", 20), shift_on("Ann", 21), shift_on("Cy", 40),
      shift_on("Ann", 22), shift_on("Di", 60), shift_on("Cy", 22), shift_on("Cy", 23),
    ],
    [(1, 2), (2, 1), (3, 4), (4, 3), (5, 6), (6, 5)],
  )

  (leaning, spoiled, support) = (ring_of([1, 2]), ring_of([3, 4]), ring_of([5, 6]))
  limits = Limits { week_hours: 24 }
  expect left_within(limits, board, [leaning, spoiled, support]) == [leaning, support]
  expect left_within(limits, board, [leaning, spoiled]) == []
}

// The first ring would give Bo 36 hours. Ann then has her day 20 back, and room for just one more.
test "of two rings that only stop fitting once a third has gone, the first stays" {
  board = board_of(
    [
      shift_on("Ann", 20), shift_on("Bo", 0), shift_on("Ann", 40), shift_on("Bo", 21),
      shift_on("Ann", 60), shift_on("Cy", 22), shift_on("Bo", 18), shift_on("Bo", 19),
    ],
    [(1, 2), (2, 1), (3, 4), (4, 3), (5, 6), (6, 5)],
  )

  (spoiled, one, other) = (ring_of([1, 2]), ring_of([3, 4]), ring_of([5, 6]))
  expect left_within(Limits { week_hours: 24 }, board, [spoiled, one, other]) == [one]
  expect left_within(Limits { week_hours: 24 }, board, [spoiled, other, one]) == [other]
}

// Of the choices that work, the one that keeps the earliest ring in which they differ.
fn model_kept(board: Board, chosen: [Ring], rings: [Ring]) -> List<Ring>? {
  ring = rings.first() else {
    if model_schedule(board, chosen) is none { return none }
    return copy chosen
  }

  model_kept(board, chosen + [ring], rings[1..]) else model_kept(board, chosen, rings[1..])
}

test "as limits are set, the rings that stay are the model's" (seed: Int) {
  set_time_limit(2m)
  var board = busy_month(seed, 4)
  board.accept(propose(board, long_ago).rings, long_ago)
  for limits in [some_limits(seed), Limits { week_hours: 36 }, Limits { in_a_row: 2 }] {
    next = limited(board, limits)
    expect next.accepted == model_kept(next, [], board.accepted)
    var rested = copy next
    rested.revise(:set_rest(25))
    expect rested.accepted == model_kept(rested, [], next.accepted)
  }
}

// Tried in the order that they came up, these rings' breaches took far too long to settle.
test "a limit is set in good time on fifty swaps among six doctors" {
  set_time_limit(1m)
  var rng = random.new(each(1, 3))
  var shifts =
    List.filled_by(120, at => shift_on("Doctor {at % 6}", 0, from: at * 12, to: at * 12 + 12))
  rng.shuffle(edit shifts)
  var board = board_of(shifts, List.filled_by(120, at => (1 + at, 1 + (at ^ 1))), rest_hours: 0)
  for at in 0..60 {
    board.accept([ring_of([1 + 2 * at, 2 + 2 * at])], long_ago) catch _ {}
  }

  for limits in [Limits { week_hours: 36 }, Limits { week_hours: 48 }, Limits { in_a_row: 1 }] {
    expect 0 < limited(board, limits).accepted.size < board.accepted.size
  }
}
