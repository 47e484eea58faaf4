// Which old shifts are cleared off the roster, and which have to stay for now. Times are instants.
import ./board { Board }
import ./cancellation { names_shift }
import ./cancelled { Swap }
import ./ring { doctor_after, is_traded }
import ./roster { Roster, ShiftId }
import ./run { start_of_run }
import ./schedule { schedule }
import ./shift { Shift }
import ./week { minutes_a_week }

// An old shift goes, unless one of the page's other rules still needs it.
pub type Fate = goes | in_accepted_ring | in_cancellation | still_counts

// The fate of each shift that had ended by `midnight`.
pub fn old_shifts(board: Board, cancelled: [Swap], midnight: Int, now: Int) -> Map<ShiftId, Fate> {
  (roster, shifts) = (board.roster, schedule(board))
  run_starts =
    Map.of(roster.doctors, doctor => (doctor, start_of_run(either_way(board, doctor), now)))
  var fates = Map<ShiftId, Fate>()
  for id, shift in roster.shifts {
    if shift.end.instant() > midnight { continue }
    is_in_open_run =
      roster.limits.in_a_row is not none and run_starts[shift.doctor] < shift.end.instant()
    fates[id] = if is_traded(board.accepted, id) {
      :in_accepted_ring
    } else if cancelled.any(swap => names_shift(swap, shifts, id)) {
      :in_cancellation
    } else if is_in_open_run or now < shift.end.instant() + reach_of(roster, shift) {
      :still_counts
    } else {
      :goes
    }
  }

  fates
}

// The doctor's shifts both before and after the trades, since any ring may yet be withdrawn.
fn either_way(board: Board, doctor: Str) -> List<Shift> {
  board.roster.shifts
    .filter(
      (id, shift) => shift.doctor == doctor
        or doctor_after(board.roster, board.accepted, id) == doctor
    )
    .values()
}

// For how many minutes after its end a shift counts for rest, or toward the hours in seven days.
fn reach_of(roster: Roster, shift: Shift) -> Int {
  // No rest is longer than a week.
  if roster.limits.week_hours is not none { return minutes_a_week }
  if roster.limits.long_shift is some(long)
      and shift.end.instant() - shift.start.instant() >= long.hours * 60 {
    return max(long.rest_hours * 60, roster.rest_hours * 60)
  }

  roster.rest_hours * 60
}

pub fn cleared(board: Board, cancelled: [Swap], midnight: Int, now: Int) -> Board {
  fates = old_shifts(board, cancelled, midnight, now)
  board.without_shifts(Set.of(fates.keys().filter(id => fates[id] is :goes)))
}
