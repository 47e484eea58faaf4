import ./fixtures { arrow, ring_of, roster_of, shift_on, wishes_for }
import ./small_world { model_rings, model_schedule, small_board, small_limited_board }

fn check_together(roster: Roster, rings: [Ring]) -> Obstacle? {
  obstacle_to(roster, wishes_for(rings), rings)
}

fn clash(received: Int, other: Int) -> Obstacle {
  :too_little_rest(Clash { received: ShiftId(received), other: ShiftId(other) })
}

test "each doctor receives the shift that their arrow points to" {
  roster = roster_of([shift_on("Ann", 0), shift_on("Bo", 2), shift_on("Cy", 4), shift_on("Di", 6)])
  rings = [ring_of([1, 2, 3])]
  expect rings[0].arrows() == [arrow(1, 2), arrow(2, 3), arrow(3, 1)]
  expect [1, 2, 3, 4].map(id => Text(doctor_after(roster, rings, ShiftId(id)) else "nobody"))
    == ["Cy", "Ann", "Bo", "Di"]
}

test "a ring needs every arrow, the right way round, and each doctor once" {
  roster = roster_of([shift_on("Ann", 0), shift_on("Bo", 2), shift_on("Cy", 4), shift_on("Ann", 6)])
  wishes = wishes_for([ring_of([1, 2, 3])])
  expect obstacle_to(roster, wishes, [ring_of([2, 3, 1])]) is none
  expect obstacle_to(roster, wishes, [ring_of([3, 2, 1])]) == :not_agreed
  expect check_together(roster, [ring_of([1, 2, 4, 3])]) == :not_agreed
}

test "two rings can't share a shift" {
  roster = roster_of([shift_on("Ann", 0), shift_on("Bo", 2), shift_on("Cy", 4)])
  expect check_together(roster, [ring_of([1, 2]), ring_of([2, 3])]) == :shift_used_twice
}

test "two rings that are each fine can break the rest rule together" {
  night = shift_on("Cy", 5, from: 20, to: 32)
  roster = roster_of([shift_on("Ann", 0), shift_on("Bo", 5), shift_on("Ann", 2), night])
  (first, second) = (ring_of([1, 2]), ring_of([3, 4]))
  expect check_together(roster, [first]) is none and check_together(roster, [second]) is none
  expect check_together(roster, [first, second]) == clash(4, 2)
}

test "one ring can clear the way for another" {
  night = shift_on("Ann", 5, from: 20, to: 32)
  roster = roster_of([shift_on("Ann", 0), shift_on("Bo", 5), night, shift_on("Cy", 9)])
  expect check_together(roster, [ring_of([1, 2])]) == clash(2, 3)
  expect check_together(roster, [ring_of([1, 2]), ring_of([3, 4])]) is none
}

test "a short rest that the roster already had doesn't stop a ring that leaves it alone" {
  night = shift_on("Ann", 9, from: 20, to: 32)
  roster = roster_of([shift_on("Ann", 0), shift_on("Bo", 2), shift_on("Ann", 9), night])
  expect check_together(roster, [ring_of([1, 2])]) is none
}

// These are the departments that small_world.tests finds the edges of the rest rule in.
test "a ring passes just when the model says that everyone is rested" {
  for seed in 0..200 {
    board = small_board(seed)
    for ring in model_rings(board) {
      expect (obstacle_to(board.roster, board.wishes, [copy ring]) is none)
        == (model_schedule(board, [copy ring]) is not none)
    }
  }
}

test "a ring passes just when the model finds none of its shifts in a breach" {
  set_time_limit(2m)
  var passed = 0, over_limit = 0
  for seed in 0..200 {
    board = small_limited_board(seed)
    for ring in model_rings(board) {
      obstacle = obstacle_to(board.roster, board.wishes, [copy ring])
      expect (obstacle is none) == (model_schedule(board, [copy ring]) is not none)
      passed += Int(obstacle is none)
      over_limit += Int(obstacle is some(:over_limit(_)))
    }
  }

  expect passed >= 100 and over_limit >= 100
}
