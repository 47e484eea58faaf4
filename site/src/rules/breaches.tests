import ./fixtures { board_of, busy_month, days_in_march, limited }
import ./limits { Limit }
import ./model_limits { model_runs, model_short_rests, model_stretches, some_limits }
import ./small_world { model_worked, small_limited_board }

// The days of the first and last shift of each of Ann's stretches over 36 hours, and its most
// hours.
fn stretches_over_36(days: [Int]) -> List<(Int, Int, Int)> {
  board = limited(board_of(days_in_march("Ann", days), []), Limits { week_hours: 36 })
  all_breaches(board).map(breach => {
    dates = breach.shifts.map(shift => Int(shift.start.date().day))
    (dates[0], dates[dates.size - 1], breach.figure / 60)
  })
}

test "a stretch is listed once however long it lasts, and apart from one that shares no shift" {
  expect stretches_over_36([1, 2, 3, 10]) == []
  expect stretches_over_36([4, 3, 2, 1, 8, 9, 10, 11, 12, 15, 16, 17, 18]) == [(1, 18, 60)]
  expect stretches_over_36([1, 2, 3, 7, 11, 12, 13]) == [(1, 13, 48)]
  expect stretches_over_36([1, 2, 3, 4, 12, 13, 14, 15, 16]) == [(1, 4, 48), (12, 16, 60)]
}

test "every breach that the model finds is listed once, and nothing else is" (seed: Int) {
  set_time_limit(2m)
  board = each(small_limited_board(seed), limited(busy_month(seed, 0), some_limits(seed)))
  limits = board.roster.limits
  var expected = List<(Limit, Set<Shift>)>()
  for doctor in board.roster.doctors {
    worked = model_worked(board.roster.shifts, doctor)
    for limit in limits.that_are_on() {
      groups = match limit {
        :week_hours(hours) => model_stretches(hours, worked)
        :long_shift(long) => model_short_rests(long, worked)
        :in_a_row(most) => model_runs(worked).filter(run => run.size > most)
      }

      expected += groups.map(group => (limit, Set.of(group)))
    }
  }

  listed = all_breaches(board).map(breach => (breach.limit, Set.of(breach.shifts)))
  expect listed.size == expected.size and expected.all(breach => listed.has(breach))
}
