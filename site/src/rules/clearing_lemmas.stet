// The steps behind the claim that clearing shifts spoils no accepted ring. It's a module of its
// own, since board.stet needs them as well as clearing.stet.
import ./checks { are_sound, is_rested_for, is_within_for }
import ./holdings { held_by, worked_by }
import ./limits { fewer_are_within, filter_twice }
import ./ring { Ring, doctor_after, given_for, is_traded }
import ./roster { Roster, ShiftId }
import ./wishes { Wishes }

// Taking away shifts that are in no ring leaves each doctor with no more work than they had.
pub proof fn fewer_shifts_spoil_nothing(
  before: Roster,
  after: Roster,
  wishes: Wishes,
  rings: [Ring],
  gone: Set<ShiftId>,
) {
  require are_sound(before, wishes, rings) and after.is_without(before, gone)
  require every id in gone { not is_traded(rings, id) }
  claim every id: ShiftId {
    if is_traded(rings, id) {
      is_rested_for(after, rings, id) and is_within_for(after, rings, id)
    }
  }

  prove every id: ShiftId {
    gone.has(id) or doctor_after(after, rings, id) == doctor_after(before, rings, id)
  } by {
    same_doctor_with_fewer(before, after, rings, gone, id)
  }

  prove every id: ShiftId {
    if is_traded(rings, id) { is_within_for(after, rings, id) }
  } by {
    within_with_fewer(before, after, rings, gone, id)
  }
}

pub proof fn same_doctor_with_fewer(
  before: Roster,
  after: Roster,
  rings: [Ring],
  gone: Set<ShiftId>,
  id: ShiftId,
) {
  require after.is_without(before, gone) and every other in gone { not is_traded(rings, other) }
  claim gone.has(id) or doctor_after(after, rings, id) == doctor_after(before, rings, id)

  prove given_for(rings, id) == id or is_traded(rings, given_for(rings, id))
}

proof fn within_with_fewer(
  before: Roster,
  after: Roster,
  rings: [Ring],
  gone: Set<ShiftId>,
  received: ShiftId,
) {
  require after.is_without(before, gone) and is_within_for(before, rings, received)
  require every id: ShiftId {
    gone.has(id) or doctor_after(after, rings, id) == doctor_after(before, rings, id)
  }

  claim is_within_for(after, rings, received)

  if after.shifts.get(received) is some(taken)
      and doctor_after(after, rings, received) is some(doctor) {
    spec ids = before.shifts.keys()
    fewer_are_within(
      before.limits,
      before.shifts,
      ids,
      id => not gone.has(id) and doctor_after(after, rings, id) == doctor,
      id => doctor_after(before, rings, id) == doctor,
      taken,
    )
    filter_twice(ids, id => not gone.has(id), id => doctor_after(after, rings, id) == doctor)
    prove worked_by(after, rings, doctor)
      == held_by(after, rings, doctor).map(id => before.shifts[id])
  }
}
