// The steps from the board's own claims to those of `schedule`.
part of schedule

spec fn is_after_trades(board: Board, id: ShiftId, after: Shift) -> Bool {
  board.roster.shifts.get(id) is some(shift)
    and after == Shift { ..shift, doctor: after.doctor }
    and doctor_after(board.roster, board.accepted, id) == after.doctor
}

spec fn is_schedule(board: Board, shifts: Map<ShiftId, Shift>) -> Bool {
  (every id, after in shifts { is_after_trades(board, id, after) })
    and every id, _ in board.roster.shifts { shifts.has(id) }
}

// A shift is in just one place in one ring, so the lookup finds that place.
pub proof fn taken_by_previous(board: Board, ring: Ring, at: Int) {
  require board.accepted.has(ring) and 0 <= at < ring.shifts.size
  claim given_for(board.accepted, ring.shifts[at]) == ring.shifts[ring.before(at)]

  prove every other in 0..ring.shifts.size { other == at or ring.shifts[other] != ring.shifts[at] }
}

proof fn trade_is_carried_out(board: Board, shifts: Map<ShiftId, Shift>, ring: Ring, at: Int) {
  require is_schedule(board, shifts) and board.accepted.has(ring) and 0 <= at < ring.shifts.size
  claim is_carried_out(board, shifts, ring.arrow(at))

  taken_by_previous(board, ring, at)
  taken_by_previous(board, ring, ring.after(at))
  prove board.roster.shifts.has(ring.shifts[at])
    and board.roster.shifts.has(ring.shifts[ring.after(at)])
  prove board.roster.owner(ring.shifts[ring.before(at)]) != board.roster.owner(ring.shifts[at])
}

proof fn ring_is_carried_out(board: Board, shifts: Map<ShiftId, Shift>, ring: Ring) {
  require is_schedule(board, shifts) and board.accepted.has(ring)
  claim every at in 0..ring.shifts.size { is_carried_out(board, shifts, ring.arrow(at)) }

  prove every at in 0..ring.shifts.size { is_carried_out(board, shifts, ring.arrow(at)) } by {
    trade_is_carried_out(board, shifts, ring, at)
  }
}

proof fn traded_shifts_are_rested(board: Board, shifts: Map<ShiftId, Shift>) {
  require is_schedule(board, shifts)
  claim every a, first in shifts {
    every b, second in shifts {
      if a != b and first.doctor == second.doctor and is_traded(board.accepted, a) {
        are_rested(first, second, board.roster.rest_hours)
          and are_rested(second, first, board.roster.rest_hours)
      }
    }
  }

  prove every a, _ in shifts {
    not is_traded(board.accepted, a) or is_rested_for(board.roster, board.accepted, a)
  }
}

// No shift is given in return for two.
proof fn given_once(board: Board, a: ShiftId, b: ShiftId) {
  require given_for(board.accepted, a) == given_for(board.accepted, b)
  claim a == b
}

proof fn given_is_rostered(board: Board, id: ShiftId) {
  require board.roster.shifts.has(id)
  claim board.roster.shifts.has(given_for(board.accepted, id))
}

// Neither this doctor nor all of the others together can gain a shift, so neither can lose one.
proof fn count_is_kept(board: Board, shifts: Map<ShiftId, Shift>, doctor: Text) {
  require is_schedule(board, shifts)

  spec before = board.roster.shifts
  spec ids = before.keys()
  claim ids_of(doctor, shifts, ids).size == ids_of(doctor, before, ids).size

  prove every a in ids {
    every b in ids {
      a == b or given_for(board.accepted, a) != given_for(board.accepted, b)
    }
  } by {
    if given_for(board.accepted, a) == given_for(board.accepted, b) { given_once(board, a, b) }
  }

  prove ids.all_distinct(id => given_for(board.accepted, id))
  prove every id in ids {
    ids.has(given_for(board.accepted, id))
      and shifts.get(id)?.doctor == before.get(given_for(board.accepted, id))?.doctor
  } by {
    given_is_rostered(board, id)
  }

  pigeonhole(
    ids_of(doctor, shifts, ids),
    id => given_for(board.accepted, id),
    ids_of(doctor, before, ids),
  )
  pigeonhole(
    ids.filter(id => shifts.get(id)?.doctor != doctor),
    id => given_for(board.accepted, id),
    ids.filter(id => before.get(id)?.doctor != doctor),
  )
  prove ids_of(doctor, shifts, ids).size + ids.filter(id => shifts.get(id)?.doctor != doctor).size
    == ids.size
  prove ids_of(doctor, before, ids).size + ids.filter(id => before.get(id)?.doctor != doctor).size
    == ids.size
}

proof fn nothing_is_added(roster: Roster, rings: [Ring], ids: [ShiftId], doctor: Text, start: Int) {
  require every id in ids {
    roster.shifts.has(id)
      and if is_traded(rings, id) and doctor_after(roster, rings, id) == doctor {
        part_inside(roster.shifts[id], start) == 0
      }
  }

  claim minutes_worked(
    ids.filter(id => doctor_after(roster, rings, id) == doctor).map(id => roster.shifts[id]),
    start,
  )
    <= minutes_worked(
      ids.filter(id => doctor_after(roster, [], id) == doctor).map(id => roster.shifts[id]),
      start,
    )

  if ids.size > 0 {
    nothing_is_added(roster, rings, ids[..ids.size - 1], doctor, start)
  }
}
