import ./fixtures { board_of, busy_month, limited, long_ago, ring_of, shift_on }
import ./limits { Limits }
import ./model_limits { model_breach_count, some_limits }
import ./proposal { propose }
import ./small_world {
  early_start, model_has_begun, model_rest, model_schedule, model_worked, small_traded_board,
}
import ./wording { warning_lines }

test "two shifts that both come back are warned of once, though the roster began with them" {
  var before = board_of(
    [
      shift_on("Ann", 0),
      shift_on("Bo", 5),
      shift_on("Ann", 0, from: 22, to: 30),
      shift_on("Cy", 9),
    ],
    [(1, 2), (2, 1), (3, 4), (4, 3)],
  )

  before.accept([ring_of([1, 2]), ring_of([3, 4])], long_ago)
  var after = copy before
  after.withdraw(ring_of([1, 2]))
  expect warnings_of(before, after, long_ago).is_empty()
  after.withdraw(ring_of([3, 4]))
  expect warning_lines(warnings_of(before, after, long_ago))
    == ["Ann would have only 2 h of rest between Thu 1 Jan Ward and Thu 1 Jan Ward."]
}

type Step = withdraw | erase | delete | move(u8) | add(u8) | set_rest(u8)

test "the warnings are just the model's, however a ring is withdrawn" (
  seed: Int,
  step: Step,
  pick: u8,
) {
  before = small_traded_board(seed)
  ring = before.accepted.first() else return
  doctor = before.roster.shifts[ring.shifts[0]].doctor
  var after = copy before
  match step {
    :withdraw => after.withdraw(ring)
    :erase => after.revise(:erase(ring.arrow(0)))
    :delete => after.revise(:remove_shift(ring.shifts[0]))
    :move(day) => after.revise(:replace_shift(ring.shifts[0], shift_on(doctor, day % 16)))
    :add(day) => after.revise(:add_shift(shift_on(doctor, day % 16)))
    :set_rest(hours) => after.revise(:set_rest(hours % 60))
  }

  now = early_start(before, pick)
  returned = before.accepted
    .filter(old_ring => not after.accepted.has(old_ring))
    .flat_map(lost => lost.shifts)
  shifts = model_schedule(after, after.accepted) else panic("accepted rings are sound")
  warnings = warnings_of(before, after, now)
  var sentences = 0
  for a, first in shifts {
    for b, second in shifts {
      is_short =
        first.doctor == second.doctor and model_rest(first, second) < after.roster.rest_hours * 60
      if Int(a) >= Int(b) or not is_short or not (returned.has(a) or returned.has(b)) { continue }
      expect warnings.clashes.has((first, second)) or warnings.clashes.has((second, first))
      sentences += 1
    }
  }

  begun = returned.filter(id => model_has_begun(before, id, now))
  expect Set.of(warnings.begun) == Set.of(begun.map(id => before.roster.shifts[id]))
  expect warning_lines(warnings).size == sentences + begun.size
}

test "a run that two shifts come back into is warned of once" {
  shifts = [shift_on("Ann", 0), shift_on("Bo", 5), shift_on("Ann", 1), shift_on("Cy", 9)]
  var before = limited(board_of(shifts, [(1, 2), (2, 1), (3, 4), (4, 3)]), Limits { in_a_row: 1 })
  before.accept([ring_of([1, 2]), ring_of([3, 4])], long_ago)
  expect warning_lines(warnings_of(before, before.without_rings(), long_ago)) == [
    "Ann would have a run of 2 shifts, from Thu 1 Jan Ward to Fri 2 Jan Ward, and the limit is 1 shift in a row.",
  ]
}

test "the breaches that are warned of are just those that the model finds for the shifts that come back" (
  seed: Int,
) {
  set_time_limit(2m)
  var before = limited(busy_month(seed, 5), some_limits(seed))
  before.accept(propose(before, long_ago).rings, long_ago)
  var after = copy before
  after.withdraw(before.accepted.first() else return)
  shifts = model_schedule(after, after.accepted) else panic("accepted rings are sound")
  returned =
    before.accepted.filter(ring => not after.accepted.has(ring)).flat_map(ring => ring.shifts)
  expect warnings_of(before, after, long_ago).breaches.size == returned.sum(id => {
    model_breach_count(after.roster.limits, model_worked(shifts, shifts[id].doctor), shifts[id])
  })
}
