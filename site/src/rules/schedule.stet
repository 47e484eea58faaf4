// The roster as it stands once the accepted rings are applied. Its claims say, from the doctors'
// side, what trading must never do to them.
import ./board { Board }
import ./checks { is_rested_for, is_within_for }
import ./holdings { held_by, worked_by }
import ./ring { Ring, doctor_after, given_for, is_traded }
import ./roster { Roster, ShiftId }
import ./shift { Shift, are_rested }
import ./week { minutes_worked, part_inside }
import ./wishes { Arrow }

part schedule_lemmas

pub fn schedule(board: Board) -> Map<ShiftId, Shift> {
  spec before = board.roster.shifts

  // Every shift stays covered, at the same time and post, by one of the department's doctors.
  claim every id, shift in before {
    result.get(id) is some(after)
      and after == Shift { ..shift, doctor: after.doctor }
      and board.roster.doctors.has(after.doctor)
  }

  claim every id, _ in result { before.has(id) }
  claim every id, after in result {
    doctor_after(board.roster, board.accepted, id) == after.doctor
  }

  // Each doctor in a ring is rid of the shift that they gave, and has the one that they asked for.
  claim every ring in board.accepted {
    every at in 0..ring.shifts.size { is_carried_out(board, result, ring.arrow(at)) }
  }

  // Nobody loses a shift that's in no accepted ring.
  claim every id, shift in before { is_traded(board.accepted, id) or result.get(id) == shift }

  // Nobody ends up with more or fewer shifts.
  claim every doctor in board.roster.doctors {
    ids_of(doctor, result, before.keys()).size == ids_of(doctor, before, before.keys()).size
  }

  // If someone ends up short of rest, they had both of those shifts before any trade.
  claim every a, first in result {
    every b, second in result {
      if a != b
          and first.doctor == second.doctor
          and not are_rested(first, second, board.roster.rest_hours) {
        before.get(a) == first and before.get(b) == second
      }
    }
  }

  var shifts = Map<ShiftId, Shift>()
  for id, shift in board.roster.shifts {
    invariant every done, after in shifts { is_after_trades(board, done, after) }
    invariant every other, _ in before { _rest.has(other) or shifts.has(other) }

    doctor = doctor_after(board.roster, board.accepted, id) else panic("rings hold rostered shifts")
    shifts[id] = Shift { ..shift, doctor }
  }

  prove every ring in board.accepted {
    every at in 0..ring.shifts.size { is_carried_out(board, shifts, ring.arrow(at)) }
  } by {
    ring_is_carried_out(board, shifts, ring)
  }

  prove every doctor in board.roster.doctors {
    ids_of(doctor, shifts, before.keys()).size == ids_of(doctor, before, before.keys()).size
  } by {
    count_is_kept(board, shifts, doctor)
  }

  proof traded_shifts_are_rested(board, shifts)
  shifts
}

// If someone ends up over the limit in some 168 hours, trading added nothing to their work in them.
pub proof fn no_trade_overfills_a_week(board: Board, doctor: Text, start: Int) {
  spec before = minutes_worked(worked_by(board.roster, [], doctor), start)
  spec after = minutes_worked(worked_by(board.roster, board.accepted, doctor), start)
  claim if board.roster.limits.week_hours is some(hours) { after <= max(hours * 60, before) }

  if board.roster.limits.week_hours is some(hours) and after > hours * 60 {
    prove every id, shift in board.roster.shifts {
      if is_traded(board.accepted, id)
          and doctor_after(board.roster, board.accepted, id) == doctor {
        part_inside(shift, start) == 0
      }
    } by {
      prove is_within_for(board.roster, board.accepted, id)
    }

    nothing_is_added(board.roster, board.accepted, board.roster.shifts.keys(), doctor, start)
  }
}

spec fn ids_of(doctor: Text, shifts: Map<ShiftId, Shift>, ids: [ShiftId]) -> [ShiftId] {
  ids.filter(id => shifts.get(id)?.doctor == doctor)
}

spec fn is_carried_out(board: Board, shifts: Map<ShiftId, Shift>, trade: Arrow) -> Bool {
  doctor = board.roster.owner(trade.from)
  shifts.get(trade.to)?.doctor == doctor and shifts.get(trade.from)?.doctor != doctor
}

// Writes the accepted trades into the roster, ready for another round. Other offers stay.
pub fn settled(board: Board) -> Board {
  claim succeeds and result.accepted.is_empty()
  claim succeeds and every id: ShiftId { result.roster.shifts.get(id) == schedule(board).get(id) }
  claim succeeds and result.roster.doctors == board.roster.doctors
  claim succeeds and result.roster.rest_hours == board.roster.rest_hours
  claim succeeds and result.roster.limits == board.roster.limits
  claim succeeds
    and every id: ShiftId { result.wishes.offers.has(id) == is_still_offered(board, id) }
  claim succeeds and every arrow: Arrow {
    result.wishes.arrows.has(arrow)
      == (board.wishes.arrows.has(arrow)
        and is_still_offered(board, arrow.from)
        and is_still_offered(board, arrow.to))
  }

  var next = board.without_rings()
  shifts = schedule(board)
  for id, shift in shifts {
    invariant next.roster.doctors == board.roster.doctors
    invariant next.roster.rest_hours == board.roster.rest_hours
    invariant next.roster.limits == board.roster.limits
    invariant next.accepted.is_empty()
    invariant every other: ShiftId {
      next.roster.shifts.get(other)
        == if _rest.has(other) { board.roster.shifts.get(other) } else { shifts.get(other) }
    }

    invariant every other: ShiftId {
      next.wishes.offers.has(other)
        == (board.wishes.offers.has(other)
          and (_rest.has(other) or not is_traded(board.accepted, other)))
    }

    invariant every arrow: Arrow {
      next.wishes.arrows.has(arrow)
        == (board.wishes.arrows.has(arrow)
          and next.wishes.offers.has(arrow.from)
          and next.wishes.offers.has(arrow.to))
    }

    if not is_traded(board.accepted, id) { continue }
    next.revise(:replace_shift(id, shift))
    next.revise(:take_back(id))
  }

  next
}

spec fn is_still_offered(board: Board, id: ShiftId) -> Bool {
  board.wishes.offers.has(id) and not is_traded(board.accepted, id)
}
