// Which shifts each doctor works once some rings are applied.
import ./ring { Ring, doctor_after }
import ./roster { Roster, ShiftId }
import ./shift { Shift }

pub spec fn held_by(roster: Roster, rings: [Ring], doctor: Str) -> [ShiftId] {
  roster.shifts.keys().filter(id => doctor_after(roster, rings, id) == doctor)
}

// The shifts are as the roster has them, so a traded one is in its old doctor's name.
pub spec fn worked_by(roster: Roster, rings: [Ring], doctor: Str) -> [Shift] {
  held_by(roster, rings, doctor).map(id => roster.shifts[id])
}

pub type Holdings { by_doctor: Map<Text, List<ShiftId>> }

pub fn Holdings.new(roster: Roster, rings: [Ring]) -> Holdings {
  claim every doctor: Text { result.of(doctor) == held_by(roster, rings, doctor) }

  var by_doctor = Map<Text, List<ShiftId>>()
  for id in roster.shifts.keys() {
    if doctor_after(roster, rings, id) is some(doctor) {
      by_doctor.get_or_insert(doctor, []).push(id)
    }
  }

  Holdings { by_doctor }
}

pub fn Holdings.of(self, doctor: Str) -> List<ShiftId> { @by_doctor.get(doctor) else [] }
