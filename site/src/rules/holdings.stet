// Which shifts each doctor works once some rings are applied.
import ./ring { Ring, doctor_after }
import ./roster { Roster, ShiftId }
import ./shift { Shift }

pub spec fn held_by(roster: Roster, rings: [Ring], doctor: Str) -> [ShiftId] {
  roster.shifts.keys().filter(id => doctor_after(roster, rings, id) == doctor)
}

// The shifts are as the roster has them, so a traded one is in its old doctor's name.
pub spec fn worked_by(roster: Roster, rings: [Ring], doctor: Str) -> [Shift] {
  held_by(roster, rings, doctor).map(id => roster.shifts[id])
}

pub type Holdings { by_doctor: Map<Text, List<ShiftId>> }

pub fn Holdings.new(roster: Roster, rings: [Ring]) -> Holdings {
  claim result.is_of(roster, rings)

  var by_doctor = Map<Text, List<ShiftId>>()
  ids = roster.shifts.keys()
  for done, id in ids {
    invariant every doctor: Text {
      (by_doctor.get(doctor) else [])
        == ids[..done].filter(it => doctor_after(roster, rings, it) == doctor)
    }

    if doctor_after(roster, rings, id) is some(doctor) {
      by_doctor.get_or_insert(doctor, []).push(id)
    }
  }

  Holdings { by_doctor }
}

pub fn Holdings.of(self, doctor: Str) -> List<ShiftId> { @by_doctor.get(doctor) else [] }

pub spec fn Holdings.is_of(self, roster: Roster, rings: [Ring]) -> Bool {
  every doctor: Text {
    (@by_doctor.get(doctor) else []) == held_by(roster, rings, doctor)
  }
}

// The doctor's shifts. It's a shortcut, for holdings that are of this roster and these rings.
pub fn Holdings.worked(self, roster: Roster, rings: [Ring], doctor: Str) -> List<Shift> {
  proved require @is_of(roster, rings)
  claim identical(result, worked_by(roster, rings, doctor))

  roster.look_up(@of(doctor))
}
