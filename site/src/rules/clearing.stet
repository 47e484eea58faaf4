// Which old shifts are cleared off the roster, and which have to stay for now. Times are instants.
import ./board { Board }
import ./cancellation_message { is_told_alike, names_shift, only_named_shifts_matter }
import ./cancelled_swaps { Swap }
import ./clearing_lemmas { same_doctor_with_fewer }
import ./holdings { Holdings, held_by, worked_by }
import ./limits { Limits, counts_against }
import ./ring { is_traded }
import ./roster { ShiftId }
import ./run { has_day_off_after, start_of_run }
import ./schedule { schedule }
import ./shift { RestHours, Shift, are_rested, rest_between }
import ./week { minutes_a_week }

pub fn cleared(board: Board, cancelled: [Swap], midnight: Int, now: Int) -> Board {
  // Just the old shifts that nothing needs go, with their offers and arrows.
  claim result.is_without(board, going(old_shifts(board, cancelled, midnight, now)))

  // A shift that ends after midnight is neither removed nor changed, even in who ends up with it.
  claim every id, shift in board.roster.shifts {
    if shift.end.instant() > midnight {
      result.roster.shifts.get(id) == shift and schedule(result).get(id) == schedule(board).get(id)
    }
  }

  // No cancellation changes its story of who works what.
  claim every swap in cancelled { is_told_alike(swap, board, result) }

  // Whatever rest and limits are set afterward, no shift that goes could have stood in the way of
  // one that's still to come, or been in its run.
  claim every id, shift in board.roster.shifts {
    result.roster.shifts.has(id)
      or (has_day_off_after(worked_either_way(board, shift.doctor), shift, now)
        and every next: Shift { next.has_begun(now) or are_unrelated(shift, next) })
  }

  // Nor could it have counted against one that its doctor gets in an accepted ring.
  claim every id, shift in board.roster.shifts {
    result.roster.shifts.has(id) or every other, received in schedule(board) {
      if is_traded(board.accepted, other) and received.doctor == shift.doctor {
        are_unrelated(shift, received)
      }
    }
  }

  ids = going(old_shifts(board, cancelled, midnight, now))
  next = board.without_shifts(ids)
  prove every id, shift in schedule(next) { schedule(board).get(id) == shift } by {
    same_doctor_with_fewer(board.roster, next.roster, board.accepted, ids, id)
  }

  prove every swap in cancelled { is_told_alike(swap, board, next) } by {
    only_named_shifts_matter(swap, board, next)
  }

  prove every id, shift in board.roster.shifts {
    next.roster.shifts.has(id) or every other, received in schedule(board) {
      if is_traded(board.accepted, other) and received.doctor == shift.doctor {
        rest_between(shift, received) >= 168 * 60
      }
    }
  }

  next
}

// One doctor could work both under any rest rule, and neither would count against the other after a
// long shift or in seven days.
spec fn are_unrelated(a: Shift, b: Shift) -> Bool {
  (every hours: RestHours { are_rested(a, b, hours) }) and every limits: Limits {
    not counts_against(limits, a, b) and not counts_against(limits, b, a)
  }
}

// An old shift goes, unless one of the page's other rules still needs it.
pub type Fate = goes | in_accepted_ring | in_cancellation | still_counts | in_confirmation

fn going(fates: Map<ShiftId, Fate>) -> Set<ShiftId> {
  claim every id: ShiftId { result.has(id) == (fates.get(id) is some(:goes)) }

  Set.of(fates.keys().filter(id => fates[id] is :goes))
}

// The fate of each shift that had ended by `midnight`.
pub fn old_shifts(board: Board, cancelled: [Swap], midnight: Int, now: Int) -> Map<ShiftId, Fate> {
  claim every id: ShiftId {
    result.has(id)
      == (board.roster.shifts.get(id) is some(shift) and shift.end.instant() <= midnight)
  }

  claim every id, fate in result { is_fate_of(board, cancelled, id, now, fate) }

  (roster, shifts) = (board.roster, schedule(board))
  run_starts = starts_of_latest_runs(board, now)
  received = shifts.filter((id, _) => is_traded(board.accepted, id))
  var fates = Map<ShiftId, Fate>()
  for id, shift in roster.shifts {
    invariant every done: ShiftId {
      fates.has(done)
        == (not _rest.has(done)
          and roster.shifts.get(done) is some(it)
          and it.end.instant() <= midnight)
    }

    invariant every done, fate in fates { is_fate_of(board, cancelled, done, now, fate) }

    if shift.end.instant() > midnight { continue }
    is_in_open_run = run_starts[shift.doctor] < shift.end.instant()
    fates[id] = if is_traded(board.accepted, id) {
      :in_accepted_ring
    } else if cancelled.any(swap => names_shift(swap, shifts, id)) {
      :in_cancellation
    } else if is_in_open_run or now < shift.end.instant() + minutes_a_week {
      :still_counts
    } else if received.any((_, other) => share_a_doctors_week(shift, other)) {
      :in_confirmation
    } else {
      :goes
    }
  }

  fates
}

fn share_a_doctors_week(a: Shift, b: Shift) -> Bool {
  a.doctor == b.doctor and rest_between(a, b) < minutes_a_week
}

// The reason that's given for a shift to stay is true, and one that goes has none of them.
spec fn is_fate_of(board: Board, cancelled: [Swap], id: ShiftId, now: Int, fate: Fate) -> Bool {
  shift = board.roster.shifts.get(id) else return false
  is_named = any swap in cancelled { names_shift(swap, schedule(board), id) }
  is_near = any other, received in schedule(board) {
    is_traded(board.accepted, other)
      and received.doctor == shift.doctor
      and rest_between(shift, received) < 168 * 60
  }

  match fate {
    :in_accepted_ring => is_traded(board.accepted, id)
    :in_cancellation => is_named
    :still_counts => counts_at(board, shift, now)
    :in_confirmation => is_near
    :goes =>
      not (is_traded(board.accepted, id) or is_named or counts_at(board, shift, now) or is_near)
  }
}

// It doesn't go by the rules that are on, since any may be set later. None looks back further than
// 168 hours or the last day off.
spec fn counts_at(board: Board, shift: Shift, now: Int) -> Bool {
  now - shift.end.instant() < 168 * 60
    or not has_day_off_after(worked_either_way(board, shift.doctor), shift, now)
}

// The doctor's shifts both before and after the trades, since any ring may yet be withdrawn.
spec fn worked_either_way(board: Board, doctor: Str) -> [Shift] {
  worked_by(board.roster, [], doctor) + worked_by(board.roster, board.accepted, doctor)
}

// Where each doctor's latest run begins. It's `now` for one who has just had 24 hours off.
fn starts_of_latest_runs(board: Board, now: Int) -> Map<Text, Int> {
  claim every doctor in board.roster.doctors { result.has(doctor) }
  claim every doctor, start in result { is_start_of_latest_run(board, doctor, now, start) }

  (roster, rings) = (board.roster, board.accepted)
  (before, after) = (Holdings(roster, []), Holdings(roster, rings))
  var starts = Map<Text, Int>()
  for done, doctor in roster.doctors {
    invariant every other in roster.doctors[..done] { starts.has(other) }
    invariant every other, start in starts { is_start_of_latest_run(board, other, now, start) }

    worked = before.worked(roster, [], doctor) + after.worked(roster, rings, doctor)
    prove identical(worked, worked_either_way(board, doctor))
    prove every id, shift in roster.shifts {
      if shift.doctor == doctor { held_by(roster, [], doctor).has(id) and worked.has(shift) }
    }

    starts[doctor] = start_of_run(worked, now)
  }

  starts
}

spec fn is_start_of_latest_run(board: Board, doctor: Str, now: Int, start: Int) -> Bool {
  every _, shift in board.roster.shifts {
    shift.doctor != doctor
      or (shift.end.instant() <= start)
        == has_day_off_after(worked_either_way(board, doctor), shift, now)
  }
}
